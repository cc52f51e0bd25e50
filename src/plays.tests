const entered = """
  system hq
  system france under hq
  system lyon under france
  system swiss under hq
  post lyon 45.5 EUR Luc Martin
  post lyon 20 EUR Lea
  post hq 7 CHF Hal
  force lyon abort
  wait 20

  """

fn play_of(text: Str, seed: Int = 1) -> Play { Play(scenario.parse(text), seed) }

// What differs once some of the scenario above has been replaced.
fn after_replacing(part: Str, replacement: Str) -> Text? {
  expect entered.contains(part)
  difference(play_of(entered), play_of(entered.replace(part, replacement)))
}

test "added steps, comments, spacing, line endings and reports make no difference" {
  (part, replacement) = each(
    ("wait 20", "wait 20\nwait 20\nrecover"),
    ("\n", "\r\n# Germany is back.\n\n"),
    (" ", " \t "),
    ("force", "report\nforce"),
    ("post lyon 20 EUR Lea\npost hq 7 CHF Hal", "post hq 7 CHF Hal\npost lyon 20 EUR Lea"),
  )

  expect after_replacing(part, replacement) is none
  expect difference(play_of("{entered}report"), play_of(entered)) is none
}

expect difference(play_of(entered, 2), play_of(entered)) == "seed 2, but now has seed 1"

test "a system can't be added, dropped, renamed or moved" {
  expect after_replacing("force", "system nice under hq\nforce")
    == "nothing as system 5, but now has 'nice under hq'"
  expect after_replacing("system swiss under hq", "")
    == "'swiss under hq' as system 4, but now has nothing"
  expect after_replacing("hq", "head") == "'hq' as system 1, but now has 'head'"
  expect after_replacing("under france", "under hq")
    == "'lyon under france' as system 3, but now has 'lyon under hq'"
  (lyon, swiss) = ("system lyon under france\n", "system swiss under hq\n")
  expect after_replacing(lyon + swiss, swiss + lyon)
    == "'lyon under france' as system 3, but now has 'swiss under hq'"
}

test "a posting can't be added, dropped, rewritten or moved" {
  expect after_replacing("force", "post swiss 1 CHF Beat\nforce")
    == "nothing as posting 1 of swiss, but now has '1 CHF Beat'"
  expect after_replacing("post lyon 20 EUR Lea", "")
    == "'20 EUR Lea' as posting 2 of lyon, but now has nothing"
  expect after_replacing("7", "7.0") == "'7 CHF Hal' as posting 1 of hq, but now has '7.0 CHF Hal'"
  (luc, lea) = ("post lyon 45.5 EUR Luc Martin\n", "post lyon 20 EUR Lea\n")
  expect after_replacing(luc + lea, lea + luc)
    == "'45.5 EUR Luc Martin' as posting 1 of lyon, but now has '20 EUR Lea'"
}

test "a step can't be dropped or lengthened, or have another put before it" {
  expect after_replacing("wait 20", "") == "'wait 20' as step 2, but now has nothing"
  expect after_replacing("wait 20", "wait 40") == "'wait 20' as step 2, but now has 'wait 40'"
  line = each("cut lyon", "force hq commit", "wait for swiss", "delay 5%", "storm 3", "recover")
  expect after_replacing("force", "{line}\nforce")
    == "'force lyon abort' as step 1, but now has '{line}'"
}
