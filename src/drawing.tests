import ./samples { valley, valley_map, valley_road }

test "a fresh map shows the post, and how each road looks" {
  expect draw(Sheet(valley_map())) == """
       [A 20]-- pines +2 -->(B  ?)-- pines +4 -->(C  ?)
          |                    |                    |
      walls +1             pines +5             walls -2
          |                    |                    |
          |                    |                    |
          v                    v                    v
       (D  ?)-- walls -2 -->(E  ?)-- walls -3 -->(F  ?)
    """
}

test "notes, balls, accusations and a traced loop all show" {
  var sheet = Sheet(valley_map())
  sheet.heights[1] = 19
  sheet.tilts[0] = 3
  sheet.accused = [valley_road(0, 1)]
  sheet.rolls = [valley().roll(valley_road(0, 1)), valley().roll(valley_road(1, 4))]
  expect draw(sheet, traced: [0, 1, 4, 3, 0]) == """
                ball to B
       [A 20]== pines +2! =>(B 19)-- pines +4 -->(C  ?)
          #       so -1        #       so +1        |
      walls +1             pines +5             walls -2
          #                  so +2                  |
          #                ball to B                |
          v                    v                    v
       (D  ?)== walls -2 ==>(E  ?)-- walls -3 -->(F  ?)
    """
}

test "a ball's note is by its own road, and names the lower end unless the road is level" {
  var sheet = Sheet(valley_map())
  sheet.rolls = [
    land.Roll { road: valley_road(0, 1), slope: :level },
    land.Roll { road: valley_road(1, 2), slope: :climbs },
    land.Roll { road: valley_road(0, 3), slope: :level },
    land.Roll { road: valley_road(2, 5), slope: :falls },
    land.Roll { road: valley_road(3, 4), slope: :falls },
  ]
  expect draw(sheet) == """
               ball still            ball to B
       [A 20]-- pines +2 -->(B  ?)-- pines +4 -->(C  ?)
          |                    |                    |
      walls +1             pines +5             walls -2
          |                    |                    |
     ball still                |                ball to F
          v     ball to E      v                    v
       (D  ?)-- walls -2 -->(E  ?)-- walls -3 -->(F  ?)
    """
}
