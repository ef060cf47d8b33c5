// A squad's review of a meet.
import server/scenarios { Reply }
import /src/calendar
import ./helpers { fall_2035, new_game, opener, refusal_in, saturday, seven, with_server }

with scenarios

// What a review says that its first runner lost.
fn seconds_lost(review: Reply) -> F64 {
  review.json_at("runners.0.seconds_lost").to_float() else panic("that's a number")
}

test "a review says how many seconds heavy legs cost, as they were on the morning of the meet" {
  with_server(() => {
    game = new_game(meets: [saturday])
    ann = game.add_member("ann")
    _ = game.enter(ann, saturday, [1])
    _ = game.single_out(ann, "rest")
    game.play_through("2027-03-03")
    _ = game.single_out(ann, "intervals")
    game.play_through(saturday)

    // Two days of intervals leave the hardiest runner 7,747 ms a kilometer slower, and the frailest
    // 8,840 ms.
    review = ann.get("{game.path}/meets/{saturday}/review")
    expect review.text_at("runners.0.verdict") == "tired" and 38.7 <= seconds_lost(review) <= 44.2
  })
}

test "a squad's review says who peaked too soon, and only its member sees it" {
  with_server(() => {
    game = new_game()
    (ann, bo) = (game.add_member("ann"), game.add_member("bo"))
    review = "{game.path}/meets/2027-05-15/review"
    _ = game.schedule("2027-05-15")
    _ = game.enter(ann, "2027-05-15", [1, 2])
    game.play_through("2027-04-11")
    _ = game.single_out(ann, "rest")
    expect refusal_in(ann.get(review)) == "404 not_found"

    game.play_through("2027-05-15")
    verdicts = ann.get(review)
    expect verdicts.text_at("runners.0.verdict") == "peaked_too_soon"
    expect "2027-04-12" <= verdicts.text_at("runners.0.peaked_on") <= "2027-04-22"
    expect verdicts.text_at("runners.1.verdict") == "ready"
    expect seconds_lost(verdicts) >= 10.0
      and not verdicts.json_at("runners.1").contains("seconds_lost")
    expect bo.get(review).json_at("runners") == "[]"
    expect refusal_in(game.coach.get(review)) == "403 members_only"
  })
}

test "a squad that only jogs and races every weekend day is told to race less" {
  with_server(() => {
    weekends = calendar.date(opener)
      .through(calendar.date("2035-11-11"))
      .filter(calendar.is_weekend)
      .map(date => "{date}")
    game = new_game(first_day: fall_2035, meets: weekends)

    // Whether anyone goes stale depends on the traits that were dealt, and in most squads one does.
    members = ["ann", "bo", "cy", "di", "ed"].map(name => game.add_member(name))
    for member in members {
      _ = game.single_out(member, "easy")
      for date in weekends { _ = game.enter(member, date, seven) }
    }

    game.play_through("2035-11-11")
    var advice = Map<Text, List<Text>>()
    for date in weekends {
      for review in members.map(member => member.get("{game.path}/meets/{date}/review")) {
        for i in 0..7 {
          verdict = review.text_at("runners.{i}.verdict")
          advice.get_or_insert(verdict, []).push_unique(review.text_at("runners.{i}.advice"))
        }
      }
    }

    stale = "Worn down by weeks of speed work or racing. "
      + "Cut back on those, and keep to long runs and easy days."
    expect advice["stale"] == [stale]
    expect advice["peaked_too_soon"]
      == ["Save the speed work, the frequent racing and the taper for later."]
    expect advice["tired"] == ["Raced on heavy legs. Ease off before a meet that matters."]
  })
}
