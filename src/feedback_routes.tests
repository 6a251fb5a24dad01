import tasks
import server/scenarios { day, move_clock }
import ./scenes { ask, gmail_days, release_batch, reviewer, send_feedback, with_acme }

with scenarios

test "a complaint counts against the day its message was sent" {
  with_acme(() => {
    expect ask("a", 150).status() == 201
    move_clock(day)
    expect release_batch("a").status() == 200
    move_clock(day)
    expect send_feedback("a", "complaint", [100, 101, 150]).status() == 200

    days = gmail_days()
    expect days.int_at("items.size") == 2
    expect days.text_at("items.0.day") == "2027-03-02" and days.int_at("items.0.complaints") == 2
    expect days.text_at("items.1.day") == "2027-03-01" and days.int_at("items.1.complaints") == 1

    path = "/senders/acme/providers/gmail/days?limit=1"
    next = reviewer().get(path).text_at("next")
    expect reviewer().get("{path}&from={next}").text_at("items.0.day") == "2027-03-01"
  })
}

test "a repeat isn't counted, in the same request or a year later" {
  with_acme(() => {
    expect ask("a", 100).status() == 201
    expect send_feedback("a", "complaint", [7, 7]).json_at("outcomes") == `["counted","duplicate"]`
    move_clock(day * 365)
    expect send_feedback("a", "complaint", [7]).json_at("outcomes") == `["duplicate"]`
    expect send_feedback("a", "bounce", [7]).json_at("outcomes") == `["counted"]`
    expect gmail_days().int_at("items.0.complaints") == 1
    expect gmail_days().int_at("items.0.bounces") == 1
  })
}

test "mailers that report one complaint at the same time count it once" {
  with_acme(() => {
    expect ask("a", 100).status() == 201
    replies =
      simulate(only: [], () => tasks.map_index(3, _ => send_feedback("a", "complaint", [1])))
    expect replies.count(reply => reply.text_at("outcomes.0") == "counted") == 1
    expect gmail_days().int_at("items.0.complaints") == 1
  })
}

test "feedback about mail that never went isn't counted" {
  with_acme(() => {
    expect ask("a", 150).status() == 201
    expect send_feedback("a", "bounce", [101, 151, 1]).json_at("outcomes")
      == `["not_sent","not_sent","counted"]`
    expect send_feedback("a", "bounce", [1], "yahoo").json_at("outcomes") == `["not_sent"]`
    expect send_feedback("b", "bounce", [1]).status() == 404
    expect send_feedback("a", "bounce", [0]).status() == 400
    expect send_feedback("a", "praise", [1]).status() == 400
    expect gmail_days().int_at("items.0.bounces") == 1
  })
}
