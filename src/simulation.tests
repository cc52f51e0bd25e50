const storm: [u8] = embed "../examples/storm.txt"

fn play_text(text: Str, seed: Int) -> Simulation { play(scenario.parse(text), seed) }

// The words of each posting that the transcript lists for repair.
fn listed(played: Simulation) -> List<Text> {
  played.transcript
    .filter(line => line.ends_with(" EUR"))
    .map(line => line.words().list().join(" "))
}

test "after a storm, the postings that are printed are those that ended the wrong way" (seed: u32) {
  var damaged_runs = 0
  for run in 0..50 {
    played = play_text(storm.utf8_lossy(), Int(seed) + run)
    nodes = played.cluster.nodes
    var expected = List<Text>()
    for id, system in played.cluster.tree.systems {
      if nodes[id].books == nodes[root].books { continue }
      for posting in system.postings {
        expected.push("{system.name} {posting.employee} {posting.amount} {posting.currency}")
      }
    }

    expect listed(played).sorted() == expected.sorted()
    if not expected.is_empty() { damaged_runs += 1 }
  }

  expect damaged_runs > 0
}

test "a seed repeats its run, and another seed doesn't" {
  text = storm.utf8_lossy()
  expect play_text(text, 7).transcript == play_text(text, 7).transcript
  expect play_text(text, 7).transcript != play_text(text, 8).transcript
}

test "tracing doesn't change the run" (seed: Int, fault: Fault) {
  percent = each(50, 100)
  text = storm.utf8_lossy().replace("lose 10%", "wait 3\n{fault} {percent}%\nstorm 12\nlose 10%")
  traced = play(scenario.parse(text), seed, is_traced: true).transcript
  expect traced.has("tick 3: the network will {fault} {percent}% of messages")
  expect traced.filter(line => not line.contains(" -> ")) == play_text(text, seed).transcript
}

test "the log says that a system has voted only where its state shows that" (seed: Int, ticks: u8) {
  text = storm.utf8_lossy().replace("storm 30\nrecover", "storm {ticks}")
  cluster = play_text(text, seed).cluster
  for id, node in cluster.nodes {
    name = cluster.name_of(id)
    log = play_text("{text}restart {name}\nreject {name}", seed).transcript
    expect log.any(line => line.ends_with("it has already voted"))
      == (node.is_stuck() or node.books is :untouched | :ended(:commit))
  }
}

test "a network that delivers nothing aborts the run at the deadline" {
  fault = each("lose", "delay")
  played = play_text("system a\nsystem b under a\n{fault} 100%\nwait for a\nrecover", 1)
  expect played.transcript.has("tick 62: a times out and aborts")
  expect played.cluster.nodes.all(node => node.books == :ended(:abort))
}

test "a fault strikes its share of messages, and the rest just arrive" {
  (fault, ending) = each(("lose", "(lost)"), ("delay", "(delayed)"), ("duplicate", "(duplicated)"))
  (percent, fewest, most) = each((0, 0, 0), (30, 250, 350), (100, 1000, 1000))
  var text = "system hq\n"
  for id in 0..1000 { text.add("system s{id} under hq\n") }
  traced = play(scenario.parse("{text}{fault} {percent}%\nwait 2"), 1, is_traced: true).transcript
  struck = traced.count(line => line.ends_with(ending))
  expect fewest <= struck <= most
  expect traced.count(line => line.ends_with("prepare")) == 1000 - struck
}

test "storms have every kind of outage, and overrides both ways" {
  var log = ""
  for seed in 0..20 {
    log.add(play_text(storm.utf8_lossy(), seed).transcript.join("\n"))
  }

  expect log.contains(
    each("cut off", "reconnected", "crashes", "restarts", "forces commit", "forces abort")
  )
}

test "a duplicated message arrives twice" {
  traced =
    play(scenario.parse("system a\nsystem b under a\nduplicate 100%\nwait 9"), 1, is_traced: true)
  expect traced.transcript.filter(line => line.contains("a -> b"))
    == ["tick 2:   a -> b: prepare (duplicated)", "tick 3:   a -> b: prepare"]
}

// A hundred systems, each under the last, with one posting at the bottom.
fn deep_tree() -> Text {
  var text = "system s0\n"
  for id in 1..100 { text.add("system s{id} under s{id - 1}\n") }
  "{text}post s99 1 EUR Ana\n"
}

test "a deep tree has time to vote" {
  played = play_text("{deep_tree()}recover", 1)
  expect played.cluster.nodes.all(node => node.books == :ended(:commit))
}

// The proof says that a run settles, but not how soon.
test "a deep tree settles within a retry and a round trip of contact returning" {
  ticks = each(10..10 + ticks_between_retries)
  stuck = "{deep_tree()}wait for s0\ncut s1\nforce s99 abort\nwait {ticks}\n"
  recovered = play_text("{stuck}recover", 1)
  expect recovered.cluster.open_reports().map(report => report.system) == [99]
  expect recovered.now - play_text(stuck, 1).now <= ticks_between_retries + 2 * 100
}

test "a system that's down or cut off hears nothing, and catches up by itself afterward" {
  (fault, mend) = each(("crash b", "restart b"), ("cut b", "reconnect b"))
  outage = "system a\nsystem b under a\npost b 1 EUR Ana\nwait for a\n{fault}\nwait 100\n"
  expect play_text(outage, 1).cluster.nodes[1].is_stuck()
  mended = play_text("{outage}{mend}\nwait {ticks_between_retries + 2}", 1).cluster
  expect mended.is_settled() and mended.nodes[1].books == :ended(:commit)
}

test "a system that's down asks nothing" {
  text = "system a\nsystem b under a\npost b 1 EUR Ana\nwait for a\ncrash b\nwait 100"
  traced = play(scenario.parse(text), 1, is_traced: true)
  expect traced.transcript.filter(line => line.contains("b -> a")) == ["tick 3:   b -> a: vote yes"]
}

test "a report that's cut off on its way up keeps the run unsettled, and arrives later" {
  stalled = """
    system a
    system b under a
    system c under b
    post c 1 EUR Ana
    wait for a
    force b abort
    wait 2
    cut b
    wait 100

    """

  early = play_text(stalled, 1)
  expect early.transcript.has("  b  aborted, as forced at b  (passing a report up)")
  expect not early.cluster.is_settled() and listed(early) == []
  expect listed(play_text("{stalled}recover", 1)) == ["c Ana 1 EUR"]
}
