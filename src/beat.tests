// What the end of a beat does. The shared helpers are in src/party.tests.
import ./leg { Patch, Side, Way }

// ---- The countdown and the occasions ------------------------------------------------------------

test "a countdown starts when someone arrives" {
  var party = Party.new(1)
  for _ in 0..10 { expect party.end_beat().lines.is_empty() }
  expect party.join("Mina").contains("THE WEDDING SPEECH")
  expect party.say("Mina", "up") == "Not yet! The race hasn't started."
  expect party.end_beat().lines == ["Mina joins in the toes.", "Race in 5..."]
  for count in reverse 1..=4 { expect party.end_beat().lines == ["Race in {count}..."] }
  expect party.end_beat().lines.join("\n").contains("GO!")
}

test "a win ends the occasion, and the next one follows" (seed: Int) {
  var party = racing_party(["Mina"], seed), news = ""
  for _ in 0..200 {
    if party.phase is :racing(_) { news = party.end_beat().lines.join("\n") }
  }

  expect news.contains(" WIN") and news.contains("\nThe owner leaps up mid-toast")
  expect news.contains("\nMost wins: ") and news.ends_with(" 1.")
  expect party.end_beat().lines.has("THE TEA CEREMONY (a slap every 5 beats)")
  for _ in 0..gathering_beats { _ = party.end_beat() }
  expect party.current_race().tempo == 5
}

test "each race has the obstacles and the tempo that were announced for it" {
  var party = Party.new(1), news = party.join("Mina")
  for races_run in 0..=occasion.all.size {
    while party.phase is :gathering(_) { news.add("\n" + party.end_beat().lines.join("\n")) }
    race = party.current_race()
    blocked = leg.all_patches().filter(patch => race.obstacle_at(patch) is not none)
    blocked_line = "\nBlocked: {blocked.map(patch => patch.name()).join(", ")}.\n"
    expect news.count("Blocked: ") == 1 and news.contains(blocked_line)
    expect news.contains("(a slap every {race.tempo} beats)")
    expect party.join("Late").contains(blocked_line)
    party.leave("Late")
    expect party.finish_race().contains(occasion.all[races_run % 5].ending)
    news = ""
  }
}

// ---- Warnings and slaps -------------------------------------------------------------------------

test "the first tie of a race can fall on any side" {
  all_round = Side.all.map(side => Patch { level: 3, side })
  aims = seeds.map(seed => racing_party(["Mina"], seed).current_race().drift(all_round))
  expect Set.of(aims.filter_map(aim => aim)).size == 4
}

// Plays races at random. Whenever the hand is raised beside or above a player, they try that move
// in a copy of the party. Returns each such way, and whether the move was refused as blocked.
fn audit_warnings(seed: Int) -> List<(Way, Bool)> {
  var party = racing_party(["ann", "ben", "cat"], seed), rng = random.new(seed)
  var tried = List<(Way, Bool)>()
  lines: List<Text> = ["u", "u", "l", "r", "p u", "p u", "p l u", "p u u", "p l l", "p d"]
  for _ in 0..150 {
    for name in copy party.people { party.babble(name, 2, lines, edit rng) }
    _ = party.end_beat()
    :racing(race) = party.phase else continue
    hand = race.warning else continue
    for name in party.people.filter(name => party.place_of(name) != hand) {
      var advice = "Slap now."
      for way in Way.all.filter(way => party.place_of(name).toward(way) == hand) {
        var trial = copy party
        is_blocked = trial.say(name, way.name).contains(" is blocked by ")
        if not is_blocked { advice = "DON'T go {way.name}!" }
        tried.push((way, is_blocked))
      }

      expect party.own_line(name).cut_text(" Jabs: ").0.ends_with(". {advice}")
    }
  }

  tried
}

test "a player is warned off a move just if it leads under the hand, and isn't blocked" {
  expect Set.of(seeds.flat_map(seed => audit_warnings(seed))).size == 2 * Way.all.size
}

// ---- Winning ------------------------------------------------------------------------------------

test "a prickle under the slap doesn't settle a dead heat" {
  var party = wedding_party()
  _ = party.play_lines(["l", "r", "p u", "l"])
  _ = party.play_lines(["s", "s", "u", "s"])
  _ = party.play_lines(["s", "s", "p u u", "s"])
  expect party.say("Ann", "p u u") == "> Prickling outside of ankle."
  expect party.end_beat().lines.has("SLAP on outside of ankle! It goes numb. Missed!")

  // Bo and Ann take turns to open one path, while Cy and Di keep the hand away from it.
  var news = party.play_lines(["s", "r", "s", "s"])
  for turn, way in ["u", "u", "u", "u", "u", "u", "r", "u", "u", "u"] {
    prickle = "p {way}"
    (bo, ann): (Str, Str) = if turn % 2 == 0 { (prickle, "s") } else { ("s", prickle) }
    _ = party.play_lines([bo, ann, "p u", "p u u"])
    news = party.play_lines([way, way, "p u", "p u u"])
  }

  expect news.contains("Bo and Ann reach the hip together!\nBo and Ann WIN, with 5 patches woken.")
  expect news.ends_with("\nMost wins: Bo 1, Ann 1.")
}

test "a leaver's wins don't pass to the next player of that name" {
  var party = racing_party(["Mina", "Bo"])
  for name in ["Mina", "Mina", "Bo", "Bo", "Bo"] {
    _ = party.scoreboard.credit([party.current_race().entrant(name)])
  }

  party.leave("Bo")
  _ = party.join("Bo")
  scores = party.finish_race().cut_text("Most wins: ").1 else panic("no scores")
  expect scores.starts_with("Mina 2, ") and not scores.contains("Bo")
}

// Plays several races, in which the people climb blindly, and now and then one comes or goes.
// Returns how many people won each race.
fn audit_wins(seed: Int) -> List<Int> {
  var party = Party.new(seed), rng = random.new(seed), winners_per_race = List<Int>()
  for guest in Guest.all[..1 + seed % 6] { _ = party.join(guest.name) }
  for _ in 0..150 {
    if rng.below(20) == 0 { party.come_or_go(Guest.all[rng.below(6)]) }
    for name in copy party.people {
      for line in ["p l", "l", "p u", "u"] { _ = party.say(name, line) }
    }

    earlier = copy party.scoreboard.wins
    news = party.end_beat()
    winners = party.people.filter(name => party.scoreboard.wins.get(name) != earlier.get(name))
    for name in party.people {
      lines = news.lines + party.own_lines(name, news)
      expect lines.count(line => line.contains("You win")) == if winners.has(name) { 1 } else { 0 }
      if winners.has(name) { expect lines[lines.size - 2].starts_with("Most wins: ") }
      expect (lines.last() == "You win!") == winners.has(name)
    }

    if party.scoreboard.wins != earlier { winners_per_race.push(winners.size) }
  }

  winners_per_race
}

test "whoever gains a win is told so straight after the scores, and nobody else ever is" {
  races = seeds.flat_map(seed => audit_wins(seed))
  expect races.has(0) and races.has(1) and races.any(winners => winners > 1)
}
