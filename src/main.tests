// Tests of the whole server, against a plain model and through crashes.
import server/scenarios { day, kill, start }
import ./model { Model }
import ./scenes { allowance_at, ask, gmail_days, pass, send_feedback, split, with_acme }

with scenarios

// These are on each side of the sizes at which the rules change.
table BatchSize | messages: Int {
  tiny          | 1
  too_small     | 24
  just_sampled  | 25
  half          | 50
  full          | 100
  over          | 130
  large         | 600
}

type Pick = Int where 0 <= it <= 7
type Few = Int where 1 <= it <= 6

type Step =
  | ask(BatchSize)
  | release(Pick)
  | cancel(Pick)
  | report(batch: Pick, first: BatchSize, count: Few, is_bounce: Bool)
  | wait(days: Few)
  | toggle_probation
  | crash

type Steps = List<Step> where 10 <= it.size <= 30

fn take_step(edit model: Model, step: Step) {
  match step {
    :ask(size) => {
      expect ask("batch-{model.batches}", size.messages).status() == 201
      model.ask(size.messages)
    }
    :release(pick) => {
      expect scenes.release_batch("batch-{pick % model.batches}").status() == 200
      model.release(pick % model.batches)
    }
    :cancel(pick) => {
      expect scenes.cancel_batch("batch-{pick % model.batches}").status() == 200
      model.cancel(pick % model.batches)
    }
    :report(pick, first, count, is_bounce) => {
      batch = pick % model.batches
      numbers = List.filled_by(count, i => first.messages + i)
      reply =
        send_feedback("batch-{batch}", if is_bounce { "bounce" } else { "complaint" }, numbers)
      for at, number in numbers {
        outcome = model.report(batch, number, is_bounce)
        expect reply.text_at("outcomes.{at}") == outcome
      }
    }
    :wait(days) => for _ in 0..days {
      pass(day)
      model.begin_next_day()
    }
    :toggle_probation => {
      expect scenes.probation(if model.is_on_probation { "lift" } else { "impose" }).status() == 200
      model.is_on_probation = not model.is_on_probation
    }
    :crash => {
      kill()
      start([])
    }
  }
}

test "the server agrees with a model that keeps every message" (steps: Steps) {
  set_time_limit(120s)
  with_acme(() => {
    var model = Model()
    take_step(edit model, :ask(:over))
    for step in steps {
      take_step(edit model, step)
      expect allowance_at("gmail") == model.allowance()
      for batch in 0..model.batches {
        expect split(scenes.show_batch("batch-{batch}")) == model.split(batch)
      }
    }
  })
}

test "whatever fails, what was acknowledged is kept, and a retry counts nothing twice" {
  set_time_limit(120s)
  with_acme(() => {
    (asked, reported) = simulate(() => (ask("a", 60), send_feedback("a", "complaint", [1, 2])))
    if asked.end is :status(201) { expect scenes.show_batch("a").status() == 200 }
    if reported.end is :status(200) { expect allowance_at("gmail") == 50 }

    expect split(ask("a", 60)) == (60, 0)
    expect send_feedback("a", "complaint", [1, 2]).status() == 200
    expect gmail_days().int_at("items.0.sent") == 60
    expect gmail_days().int_at("items.0.complaints") == 2
    expect scenes.reviewer().get("/senders/acme/history").int_at("items.size") == 1
  })
}

test "whatever fails while a day is judged, it earns exactly one rise" {
  set_time_limit(120s)
  with_acme(() => {
    expect ask("a", 100).status() == 201
    simulate(() => pass(day * 4))
    scenarios.wait(2m)
    expect allowance_at("gmail") == 250
    expect scenes.reviewer().get("/senders/acme/history").int_at("items.size") == 1
  })
}
