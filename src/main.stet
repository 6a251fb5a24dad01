// Starts the server. Its settings are MAILER_TOKENS, REVIEWER_TOKENS, HOST, PORT, HOSTS and DATA.
// NOTES.md lists the rules that must always hold. rules.stet enforces most of them on every change,
// but several are only tested, and README.md says which.
import cores
import settings
import system
import time
import server/config
import server/http
import server/rules
import server/saved_state
import server/saved_state_disk
import server/slots
import ./access
import ./batch_routes
import ./feedback
import ./feedback_routes
import ./judging
import ./privacy
import ./probation_routes
import ./queue/queue
import ./sender_routes
import ./sending
import ./standing_routes
import ./state { database }

// These two walk a whole queue, so they're kept out of changes, which every other writer waits for.
claim before queue.list inside saved_state.Database.read { true }
claim before queue.room_for_schedule inside saved_state.Database.read { true }

// Each of these can take thousands of rows, so only so much of a sender's may run at once.
claim before sending.add_batch inside slots.run_when_free_by_size { true }
claim before sending.release_batch inside slots.run_when_free_by_size { true }
claim before queue.room_for_schedule inside slots.run_when_free_by_size { true }
claim before feedback.record_all inside slots.run_when_free_by_size { true }

fn add_routes(edit router: http.Router<Text>) {
  sender_routes.add_routes(edit router)
  batch_routes.add_routes(edit router)
  feedback_routes.add_routes(edit router)
  standing_routes.add_routes(edit router)
  probation_routes.add_routes(edit router)
  judging.add_job(edit router)
  router.health("/healthz", () => true)
}

pub fn main() {
  system.private_file_modes()  // so that this machine's other users can't read what it saves
  host = settings.host("HOST") else "127.0.0.1"
  port = settings.port("PORT") else 8080
  tokens = access.read_staff_tokens()
  http_config = http.Config {
    max_body: 65_536,
    staff_role: access.mailer_role,
    logged_params: ["sender", "batch"],
  }

  // Check the settings first, since opening the data may upgrade it, and that can't be undone.
  http_config.validate(host)
  with slots.Slots = slots.SlotTable.new(), saved_state.Store = saved_state_disk.open(database) {
    database.change(rules.no_caller(), (state, tx) => {
      tx.allow_when_full()
      queue.begin_calls(edit state, time.date(tx.now))
    })

    cores.each(config.core_count(port), _ => {
      http.serve(
        host,
        port,
        http_config,
        request => access.sign_in(tokens, request),
        http.coded_errors,
        add_routes,
        store: database.upkeep(),
      )
    })
  }
}
