// What the server saves. rules.stet says what every change to it has to follow.
import server/members
import server/private_rows { Private }
import server/saved_state
import server/store
import ./entry { Entry }
import ./job { Job, Step }
import ./roles { Role }
import ./rules

// A form shows the message that follows each `where`.
pub type UserName = Text
  where not it.is_blank() and it.char_count() <= 100, "Enter a name of up to 100 characters."

// The most effort points that a performer takes on in any three days in a row.
pub type Limit = Int where 0 <= it <= 999, "Choose a whole number from 0 to 999."

pub type Note = Text where it.char_count() <= 500, "Keep the note to 500 characters."

pub data DayOff { note: Note }

pub data JobIndexes { day: store.Index<Int>, performer_and_day: store.Index<(Text, Int)> }

pub JobIndexes is store.Indexes<Text, Job> {
  fn add_keys(edit self, _id: Text, job: Job) {
    @day.add(job.day())
    @performer_and_day.add((job.performer_id, job.day()))
  }
}

pub data StepIndexes { job: store.Index<Text> }

pub StepIndexes is store.Indexes<(Text, Text), Private<Step>> {
  fn add_keys(edit self, _key: (Text, Text), step: Private<Step>) {
    job_id = copy step.read_for_index(@job).job_id
    @job.add(job_id)
  }
}

pub data EntryIndexes {
  performer_and_day: store.Index<(Text, Int)>,
  performer_and_series: store.Index<(Text, Text)>,
}

pub EntryIndexes is store.Indexes<Text, Private<Entry>> {
  fn add_keys(edit self, _id: Text, row: Private<Entry>) {
    day = row.read_for_index(@performer_and_day).day()
    @performer_and_day.add((row.owner, day))
    if row.read_for_index(@performer_and_series).series_id is some(series_id) {
      @performer_and_series.add((row.owner, series_id))
    }
  }
}

pub type State {
  // The agency's days begin at midnight in this zone.
  pub time_zone: Text = "UTC",

  // By user id. These are shown to others, and email addresses aren't.
  pub names: store.Table<Text, UserName> = store.Table(),

  // By performer. One who hasn't chosen a limit has no row.
  pub limits: store.Table<Text, Limit> = store.Table(),

  // By performer and day. Managers may know that a day is off, but not the note that says why.
  pub days_off: store.Table<(Text, Int), Private<DayOff>> = store.Table(),

  pub jobs: store.Table<Text, Job, store.InMemory, JobIndexes> = store.Table(),  // by id

  // The points of the accepted jobs, by performer and day. With `own_points`, that's a day's load.
  pub booked: store.Table<(Text, Int), Size> = store.Table(),

  // By performer, and then in the order that the steps were taken. A note here may be about
  // someone's health, so each row is private to its performer and the managers.
  pub history: store.Table<(Text, Text), Private<Step>, store.InMemory, StepIndexes> =
    store.Table(),

  // By id. Each row's owner is its performer, and nobody else can open it.
  pub own_work: store.Table<Text, Private<Entry>, store.InMemory, EntryIndexes> = store.Table(),

  // The points of own work, by performer and day. This is all that managers may know of it.
  pub own_points: store.Table<(Text, Int), Size> = store.Table(),
}

pub State is store.Tables

pub const database = saved_state.Database<State>.new()

// Users sign in with an email address that they've shown is theirs. Their session is in a cookie.
pub const store_options: saved_state.Options = saved_state.Options {
  members: members.Options {
    token_transport: :cookie,
    names: :confirmed_emails,
    top_role: Role.admin.rank(),  // so that an admin who leaves can be removed by another
  },
}

pub State is saved_state.Stored {
  keeps_members = true
  keeps_jobs = true  // These are the mails that wait to be sent, and not the performers' jobs.
  staff_role = Role.admin.rank()  // Only an admin can call an export that takes `Staff`.

  // This runs after every change, whichever mutation made it. If a rule is broken, nothing is
  // saved.
  fn rules(before: State, after: State, edit tx: saved_state.Tx) {
    // A new table won't compile until it's listed here, as a reminder to give it a rule.
    State {
      time_zone: _,
      names: _,
      limits: _,
      days_off: _,
      jobs: _,
      booked: _,
      history: _,
      own_work: _,
      own_points: _,
    } = after

    kept_names =
      tx.keeps_rule("only an admin sets a name", rules.admins_set_names(before, after, tx))
    proved require kept_names

    kept_apart = tx.keeps_rule(
      "nobody is given a name that another account has",
      rules.new_names_are_free(before, after, tx),
    )
    proved require kept_apart

    kept_limits = tx.keeps_rule(
      "only a performer changes their own limit",
      rules.limits_are_own(before, after, tx),
    )
    proved require kept_limits

    kept_days_off = tx.keeps_rule(
      "only a performer changes their own days off",
      rules.days_off_are_own(before, after, tx),
    )
    proved require kept_days_off

    kept_time_zone = tx.keeps_rule(
      "only an admin chooses the time zone",
      after.time_zone == before.time_zone or roles.is_admin(tx.role),
    )
    proved require kept_time_zone

    kept_room = tx.keeps_rule(
      "no job is accepted that takes three days in a row over the limit",
      rules.accepted_jobs_have_room(before, after),
    )
    proved require kept_room

    kept_answers = tx.keeps_rule(
      "only its performer answers a job, and only as it was proposed",
      rules.answers_are_own(before, after, tx),
    )
    proved require kept_answers

    kept_proposals = tx.keeps_rule(
      "only its manager or an admin proposes, changes or cancels a job",
      rules.proposals_are_own(before, after, tx),
    )
    proved require kept_proposals

    kept_jobs = tx.keeps_rule(
      "a job is never deleted, handed to someone else or brought back once it's canceled",
      rules.jobs_last(before, after),
    )
    proved require kept_jobs

    kept_scores = tx.keeps_rule("a job is scored by its terms", rules.scores_match(before, after))
    proved require kept_scores

    kept_past = tx.keeps_rule("the past isn't changed", rules.past_is_fixed(before, after, tx))
    proved require kept_past

    kept_begun = tx.keeps_rule(
      "work that has begun only stops counting if its performer withdraws that day",
      rules.begun_work_counts(before, after, tx),
    )
    proved require kept_begun

    kept_done = tx.keeps_rule(
      "a change of time zone doesn't change which work has begun or is done",
      rules.only_time_begins_and_ends_work(before, after, tx),
    )
    proved require kept_done

    kept_steps =
      tx.keeps_rule("each step is recorded for good", rules.steps_are_recorded(before, after))
    proved require kept_steps

    tx.guard_rule(
      "each job that's changed gets a step of its own",
      rules.each_job_has_a_step(before, after),
    )

    kept_owners = tx.keeps_rule(
      "a step is private to its job's performer",
      rules.steps_are_private(before, after),
    )
    proved require kept_owners

    kept_actors =
      tx.keeps_rule("a step says who took it, and when", rules.steps_are_signed(before, after, tx))
    proved require kept_actors

    kept_terms =
      tx.keeps_rule("a step has its job's date and points", rules.steps_have_terms(before, after))
    proved require kept_terms

    kept_actions =
      tx.keeps_rule("a step says what became of its job", rules.steps_have_actions(before, after))
    proved require kept_actions

    kept_own_work = tx.keeps_rule(
      "only its performer adds, changes or removes own work",
      rules.entries_are_own(before, after, tx),
    )
    proved require kept_own_work

    kept_plans = tx.keeps_rule(
      "own work is only added to a day after today if that day has room",
      rules.planned_work_has_room(before, after, tx),
    )
    proved require kept_plans

    kept_breaks = tx.keeps_rule(
      "a day after today isn't marked off while it has own work",
      rules.new_days_off_have_no_plans(before, after, tx),
    )
    proved require kept_breaks

    kept_own_scores =
      tx.keeps_rule("own work is scored by its terms", rules.entries_are_scored(before, after))
    proved require kept_own_scores

    kept_own_past = tx.keeps_rule(
      "own work that's over two days past isn't changed",
      rules.old_entries_are_fixed(before, after, tx),
    )
    proved require kept_own_past
  }

  // These are true of all the rows, and a release tests them on the rows that it starts with.
  fn invariants(before: State, after: State, edit checks: saved_state.Checks) {
    kept_totals = checks.keeps_rule(
      "a day's points are the sum of its accepted jobs",
      rules.totals_add_up(before, after),
    )
    proved require kept_totals

    kept_own_totals = checks.keeps_rule(
      "a day's own points are the sum of its entries",
      rules.own_totals_add_up(before, after),
    )
    proved require kept_own_totals

    kept_rest = checks.keeps_rule(
      "nobody has an accepted job on a day off",
      rules.days_off_are_free(before, after),
    )
    proved require kept_rest
  }
}
