// The routes by which buyers try a switch, and look back at earlier trials.
import error
import format { Flat }
import json { Json, RawJson }
import server/http { Request, Response }
import server/saved_state { Tx }
import server/verbs { Verbs }
import ./access { Buyer }
import ./paging { Wanted }
import ./proposal { Proposal }
import ./report { Answer }
import ./state { database, State, TrialSummary }
import ./sweep { Sweep }

pub fn add_routes(edit router: http.Router<Text>) {
  router.write("POST /trials", create)
  router.read("GET /trials", list)
  router.read("GET /trials/:id", show)
  router.write("DELETE /trials/:id", remove)

  // It saves nothing. But as a `read`, the two_worlds test keeps so many sweeps' replies that it
  // runs out of memory.
  router.write("POST /sweeps", run_sweep)
}

data SavedTrial is Json {
  id: Text,
  summary: Flat<TrialSummary>,
  proposal: Proposal,
  report: RawJson,
}

// The pricing is a read of one moment's data, so a long trial doesn't hold up anyone's changes.
fn create(buyer: Buyer, request: Request, proposed: Proposal) -> Response {
  answer = database.read(request, state => report.answer_to(state, proposed)) catch e {
    // A retry of a trial that was saved gets its first response, even if it would now be refused.
    return database.write(request, buyer, (_, _) => fail e)
  }

  database.write(request, buyer, (state, tx) => save(edit state, edit tx, proposed, answer))
}

fn save(edit state: State, edit tx: Tx, proposed: Proposal, answer: Answer) -> Response {
  id = tx.new_id()
  author = tx.members.get(tx.user_id) else panic("a removed person's write doesn't run")
  summary = TrialSummary {
    name: proposed.name,
    author_id: tx.user_id,
    author_name: author.name,
    created_at: tx.now,
    net_change: answer.net_change,
  }

  body = json.encode(SavedTrial {
    id,
    summary: Flat(summary),
    proposal: proposed,
    report: answer.report,
  })

  state.trials.insert(id, summary)
  state.trial_bodies.insert(id, body)
  http.json(201, body)
}

fn list(_: Buyer, request: Request, wanted: Wanted) -> Response {
  database.read(request, state => paging.page(state.trials.all().reversed(), wanted))
}

fn show(_: Buyer, request: Request, id: Str) -> Response {
  database.read(request, state => http.json(200, error.found(state.trial_bodies.get(id))))
}

fn remove(buyer: Buyer, request: Request, id: Str) -> Response {
  database.write(request, buyer, (state, tx) => {
    summary = error.found(state.trials.get(id))
    if not access.may_remove_trial(tx, summary.author_id) {
      fail error.forbidden(
        "Only its author or a manager can remove a trial.",
        code: "not_your_trial",
      )
    }

    state.trials.remove(id)
    state.trial_bodies.remove(id)
    http.empty(204)
  })
}

// It's one read, so every step has the same moment's contracts and demand.
fn run_sweep(_: Buyer, request: Request, proposed: Proposal) -> Sweep {
  claim never uses saved_state.Store except [saved_state.Database.read]

  database.read(request, state => sweep.run(state, proposed))
}
