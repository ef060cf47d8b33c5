import ./calendar { date }
import ./race { Run }
import ./runner { verdicts_over_season }

// A verdict's JSON, without the runner or the advice.
fn shown(verdict: Verdict) -> Text {
  view = VerdictView { ..verdict_view(1, "Ada", verdict, date("2027-11-06")), advice: "" }
  written = json.parse(json.encode(ReviewView { runners: [view] })).at("runners").item(0).json()
  "{written}".replace(`"number":1,"name":"Ada",`, "").replace(`,"advice":""`, "")
}

test "a verdict's loss is given over the whole 5 km, and its peak as a date" {
  expect shown(:tired(6_180)) == `{"verdict":"tired","seconds_lost":30.9}`
  expect shown(:peaked_too_soon(21, 2_000))
    == `{"verdict":"peaked_too_soon","peaked_on":"2027-10-16","seconds_lost":10.0}`
}

test "the other verdicts have no numbers" {
  expect shown(:needed_rest) == `{"verdict":"needed_rest"}`
  expect shown(:stale) == `{"verdict":"stale"}`
  expect shown(:undertrained) == `{"verdict":"undertrained"}`
  expect shown(:ready) == `{"verdict":"ready"}`
  expect shown(:not_qualified) == `{"verdict":"not_qualified"}`
}

test "a stale runner is told to cut back on both speed work and racing" {
  expect wording(:stale).1
    == "Worn down by weeks of speed work or racing. "
      + "Cut back on those, and keep to long runs and easy days."
}

test "whatever workout wears a runner down, the advice names it" {
  var causes = Set<Text>()
  for (letter, cause) in [
    ("l", "long runs"),
    ("t", "speed work"),
    ("h", "speed work"),
    ("i", "speed work"),
    ("r", "racing"),
  ] {
    for week in ["eeeeexe", "eeeeexx", "exeexee", "exexexe"] {
      for verdict in verdicts_over_season(week.replace("x", letter)) {
        if verdict is not (:stale | :peaked_too_soon(_, _)) { continue }
        (name, advice) = wording(verdict)
        expect advice.contains(cause)
        causes.add("{name} from {cause}")
      }
    }
  }

  expect causes.has("stale from racing") and causes.has("peaked_too_soon from racing")
}

test "a dropout is shown with the splits that they ran, and no place or time" {
  dropout = Starter { team: "Owls", name: "Ada", run: Run { number: 3, splits: [2_301, 2_455] } }
  view = results_view(Results { finishers: [], dropouts: [dropout], scores: [] })
  expect json.encode(view)
    .contains(`"dropouts":[{"squad":"Owls","number":3,"name":"Ada","splits":["3:50.1","4:05.5"]}]`)
  expect view.incomplete_teams == ["Owls"] and view.finishers.is_empty()
}
