// The longer texts that the player can ask for.

pub const welcome = """
  WHICH WAY IS DOWN

  Visitors swear that balls roll uphill around here. Find the true height of
  every junction, and name the roads that fool them.
  Type rules to learn how, help for the commands, or hint to be shown the way.
  """

pub const rules = """
  The map shows how each road LOOKS. "pines +2" runs through the pines, and
  seems to climb 2 metres along its arrow, or to drop 2 if you walk against it.

  Each scenery tilts the eye by one hidden whole number, from -4 to +4. Along
  the arrow of every road in that scenery,

      true rise = looks - tilt

  So if the pines tilt by +3, that road truly drops 1. It's DECEPTIVE: it looks
  to slope one way and truly slopes the other, so a ball seems to roll uphill.
  A road that's level, or that looks level, isn't deceptive.

  Three things never lie:
    Loops   A round trip ends at the height where it began. Whatever rise it
            seems to have is all tilt, which tells you how its sceneries differ.
    Posts   A height in square brackets, like [A 20], is true. So is the rise
            from one post to another.
    Balls   A ball rolls to the lower end of its road, or stays put if the road
            is level. If it rolls down "pines +2" along the arrow, the pines
            tilt by more than +2.

  You never have to guess, but you have only a few balls. Work out the loops
  first, and then roll where every outcome would narrow things down.

  You need no paper. Note a gap that a loop shows, as in pines = walls + 3, and
  a range that a ball shows, as in walls -4 to -3. A scenery's WORKING RANGE is
  every tilt that it can have if all your notes are true, and its roads show
  their true rise by that. Only your notes narrow it. They may be wrong, but a
  command that would make them contradict one another is refused.

  Type fill to carry the posted heights along each road whose working range is
  one value. It writes over your heights, unless those roads don't add up or a
  height would be outside 0 to 99. Notes and fill never go on your record.
  """

pub const help = """
  B 41  C 39            fill in heights, one or several; B ? rubs one out
  accuse AB BE          name deceptive roads, shown by !; pardon AB undoes it
  pines -2              note a tilt; its roads then show a true rise, as "so +1"
  pines -2 to +1        note a range; pines ? rubs out a tilt or a range
  pines = walls + 3     note a gap, with +, - or neither; pines = walls ? rubs
                        it out. A range or a gap is a separate command
  fill                  write the heights that follow from the posts and notes
  walk ABEDA            add up the roads of a loop, or of any other walk
  roll AB               roll a ball on the road from A to B
  fetch                 get a ball back when you've none left (it's counted)
  hint                  trace a revealing loop, or get the next step
  check                 hand in your heights and accusations
  reveal                give up, and see the answer
  map                   draw the map again (or just press Enter)
  new hike 12           start a case; the level and the number are optional.
                        From the easiest: stroll, ramble, hike, trek
  rules, help, quit

  Join commands with ; to type several on one line, as in
      walls -3; fill; accuse BC; check
  If one is refused, or check doesn't solve the case, the rest are skipped.
  If one is mistyped, none is carried out.
  """
