import server/scenarios { move_clock }
import ./scenes { allowance_at, ask, gmail_days, send_feedback, show_batch, split, with_acme }

with scenarios

test "a bad day lowers the allowance at once, at that provider alone" {
  with_acme(() => {
    expect ask("a", 300).status() == 201 and ask("b", 100, "yahoo").status() == 201
    expect send_feedback("a", "complaint", [1]).status() == 200
    expect allowance_at("gmail") == 100
    expect send_feedback("a", "complaint", [2]).status() == 200
    expect allowance_at("gmail") == 50 and allowance_at("yahoo") == 100
    expect gmail_days().text_at("items.0.verdict") == "lowered"

    expect split(show_batch("a")) == (100, 200)
    expect show_batch("a").json_at("providers.gmail.schedule")
      == `[{"from":"2027-03-02","through":"2027-03-05","per_day":50}]`
  })
}
