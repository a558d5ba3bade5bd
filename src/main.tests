// The histories over which the whole server is compared with the model in src/model/.
import server/scenarios
import ./model/drawings { Edit, Feature, Finding, Sample, Worker, first_drawing }
import ./model/driver { Action, Lag, Sheet, compare, measure }
import ./model/model { Choice }
import ./scenes

with scenarios
with Keys, KeyChecks = scenes.fake_keys()

// A sheet is just one kind of action in ten, and should be about a third of a history. So a turn
// submits one if both of its coins are heads.
data Turn { coins: [Bool; 2], sheet: Sheet, other: Action }
type Turns = List<Turn> where it.size <= 14

fn Turn.action(self) -> Action {
  if @coins[0] and @coins[1] { :submit(@sheet) } else { @other }
}

test "the server agrees with the model" (turns: Turns) {
  set_time_limit(5m)

  // It starts with every line covered, so that a few actions can reach a signature.
  compare([Action.pass_open_lines(:ann, 0)] + turns.map(turn => turn.action()))
}

data Arrival { is_by_ann: Bool, lag: Lag, bore: Finding, burrs: Finding }
type Arrivals = List<Arrival> where it.size <= 6

// Few of those histories have results out of order, and nearly all of these do. Line 1 changes in
// any of three revisions, and line 2 in none.
test "results for four revisions arrive in any order" (rewords: [Bool; 3], arrivals: Arrivals) {
  set_time_limit(5m)
  var actions: List<Action> = [measure(:plater, 0, :coating, :good)]
  for is_reworded in rewords {
    actions.push(if is_reworded { :change([:reword(:bore)]) } else { :change([]) })
  }

  for each in arrivals {
    by: Worker = if each.is_by_ann { :ann } else { :bo }
    actions.push(measure(by, each.lag, :bore, each.bore, next: [each.burrs]))
  }

  compare(actions + settle_and_sign())
}

test "a late sheet follows passes of any of its lines" (
  has_passed: [Bool; 3],
  sheet: [Finding; 3],
) {
  set_time_limit(5m)
  var actions: List<Action> = [:change([])]
  for at, feature in first_drawing().features {
    if has_passed[at] { actions.push(measure(:ann, 0, feature, :good)) }
  }

  late = measure(:ann, 1, :coating, sheet[0], next: sheet[1..])
  compare(actions + [late, :sign(:bo)])
}

fn settle_and_sign() -> List<Action> {
  [:pass_open_lines(:ann, 0), :decide_unsettled(:error), :sign(:ann), :sign(:bo)]
}

data Setback { feature: Feature, is_late: Bool, choice: Choice?, edits: [Edit; 2] }

test "the plan is edited after each failure, decided or not" (setbacks: [Setback; 4]) {
  set_time_limit(5m)
  var actions: List<Action> = [:change([:add_or_drop(:color)])]
  for each in setbacks {
    actions.push(measure(:ann, if each.is_late { 1 } else { 0 }, each.feature, :bad))
    if each.choice is some(choice) { actions.push(:decide(none, 0, 0, choice)) }
    actions.push(:change(each.edits))
  }

  compare(actions)
}

// Each round measures line 1, and may revise the part first, and decide on a recent submission.
data Round { is_revised: Bool, is_late: Bool, found: Finding, sample: Sample, decisions: Decisions }

type Decisions = List<(Lag, Choice)> where it.size <= 2
type Rounds = List<Round> where it.size <= 6

test "failures and their dispositions pile up on one line" (rounds: Rounds) {
  set_time_limit(5m)
  var actions: List<Action> = [:pass_open_lines(:ann, 0)]
  for each in rounds {
    if each.is_revised { actions.push(:change([])) }
    actions.push(
      measure(:ann, if each.is_late { 1 } else { 0 }, :bore, each.found, sample: each.sample)
    )
    for (since, choice) in each.decisions { actions.push(:decide(none, 0, since, choice)) }
  }

  compare(actions + [Action.sign(:bo), :change([])] + settle_and_sign())
}

data Recheck { is_by_ann: Bool, is_revised: Bool, sample: Sample }
type Rechecks = List<Recheck> where it.size <= 3

// Bo's pass always comes last, so Ann's can only stop her by being an answer.
test "whoever rechecked a failure tries to sign" (
  choice: Choice,
  rechecks: Rechecks,
  last: Sample,
) {
  set_time_limit(5m)
  var actions: List<Action> = [
    :pass_open_lines(:bo, 0),
    measure(:bo, 0, :bore, :bad, sample: Sample { places: 2 }),
    :decide(none, 0, 0, choice),
  ]

  for each in rechecks {
    if each.is_revised { actions.push(:change([])) }
    actions.push(
      measure(if each.is_by_ann { :ann } else { :bo }, 0, :bore, :good, sample: each.sample)
    )
  }

  compare(actions + [measure(:bo, 0, :bore, :good, sample: last), :sign(:ann)])
}

test "anything may happen between reading a draft and signing it" (meanwhile: [Turn; 2]) {
  set_time_limit(5m)
  start: List<Action> = [
    :pass_open_lines(:ann, 0),
    :change([]),
    measure(:ann, 0, :bore, :bad),
    :decide_unsettled(:waiver),
    :read_draft(0),
  ]

  actions = start + meanwhile.map(turn => turn.action())
  compare(actions + [Action.decide_unsettled(:waiver), :sign(:bo)])
}

test "a late failure doesn't decide a changed line's status, or who may sign for it" {
  compare([
    :pass_open_lines(:plater, 0),
    :change([:retool(:milling)]),
    measure(:ann, 1, :burrs, :bad),
    measure(:ann, 1, :burrs, :good),
    :pass_open_lines(:ann, 0),
    measure(:bo, 1, :bore, :bad, next: [:no_go]),
    :decide(:ann, 0, 0, :waiver),
    :sign(:ann),
    :sign(:bo),
  ])
}

test "whoever found or decided a failure can't sign until its line changes" {
  compare([
    measure(:plater, 0, :coating, :bad),
    :decide(:ann, 0, 0, :scrap),
    :decide(none, 0, 0, :waiver),
    measure(:bo, 0, :bore, :no_go),
    :decide(:bo, 0, 0, :error),
    :decide(none, 0, 0, :error),
    :change([:move(:burrs, :anodizing), :move(:bore, :anodizing)]),
    :pass_open_lines(:plater, 0),
    :sign(:ann),
    :sign(:bo),
  ])
}

test "people swap names before and after a signature" {
  compare([
    measure(:plater, 0, :coating, :bad),
    :decide(none, 0, 0, :rework),
    :pass_open_lines(:ann, 0),
    :change([]),
    :rename(:ann, :bo),
    :rename(:bo, :ann),
    :sign(:ann),
    :sign(:bo),
    :rename(none, :ann),
    :rename(:plater, :ann),
    :rename(:bo, :other),
    :change([]),
    :sign(:bo),
    :rename(:ann, :other),
  ])
}

test "a requirement is added, dropped, restored and moved" {
  compare([
    :pass_open_lines(:ann, 0),
    :change([:add_or_drop(:color), :add_or_drop(:burrs)]),
    :sign(:bo),
    measure(:bo, 0, :burrs, :good),
    measure(:bo, 0, :color, :good),
    :change([:add_or_drop(:burrs), :reorder]),
    measure(:ann, 2, :burrs, :good),
    :sign(:ann),
    :pass_open_lines(:ann, 0),
    :sign(:bo),
    :change([:add_or_drop(:color), :move(:bore, :anodizing)]),
    :pass_open_lines(:plater, 0),
    :sign_superseded,
    :sign(:bo),
    measure(:ann, 3, :coating, :bad),
  ])
}

test "operations are changed, dropped and restored, with and without a line to check" {
  compare([
    :pass_open_lines(:ann, 0),
    :change([
      each(
        Edit.reprocess(:painting),
        Edit.retool(:painting),
        Edit.relocate(:painting),
        Edit.assign(:painting, :painter),
      ),
    ]),
    :change([:retool(:anodizing), :add_or_drop(:coating)]),
    :change([:retool(:anodizing), :move(:coating, :milling)]),
    :change([:add_or_drop_stage(:anodizing)]),
    :change([:reorder_stages, :add_or_drop(:coating)]),
    :change([:retool(:anodizing), :retool(:painting)]),
    :change([:add_or_drop_stage(:painting)]),
    :sign(:bo),
    :change([:add_or_drop_stage(:painting)]),
    :change([:add_or_drop_stage(:painting), :move(:burrs, :painting)]),
    :sign(:bo),
  ])
}

test "results arrive several revisions late" {
  compare([
    :change([]),
    :change([:retool(:milling)]),
    :change([:retool(:milling), :loosen(:bore)]),
    :pass_open_lines(:ann, 3),
    measure(:plater, 2, :coating, :bad),
    measure(:plater, 3, :coating, :good),
    measure(:bo, 1, :bore, :good),
    measure(:bo, 2, :bore, :bad),
    :pass_open_lines(:ann, 0),
    measure(:ann, 1, :coating, :bad),
    :sign(:bo),
  ])
}

test "every kind of line is failed without a value" {
  compare([
    :pass_open_lines(:ann, 0),
    measure(:ann, 0, each(Feature.bore, Feature.burrs, Feature.coating), :no_go),
    :sign(:bo),
    :pass_open_lines(:ann, 0),
    :sign(:bo),
    :decide_unsettled(:rework),
    :sign(:bo),
  ])
}

test "work passes from one processor to another" {
  compare([
    :change([:add_or_drop(:color), :assign(:painting, :painter)]),
    measure(:painter, 0, :coating, :good),
    measure(:painter, 1, :coating, :good),
    :pass_open_lines(:painter, 0),
    :pass_open_lines(:plater, 1),
    :change([:move(:coating, :painting)]),
    measure(:plater, 0, :coating, :good),
    measure(:plater, 1, :coating, :bad),
    :pass_open_lines(:painter, 0),
    measure(:plater, 1, :coating, :good),
    :sign(:painter),
    :change([:assign(:anodizing, :ann), :relocate(:painting)]),
    :change([:add_or_drop_stage(:anodizing), :relocate(:painting)]),
    measure(:plater, 3, :coating, :good),
    :change([:assign(:milling, :plater)]),
  ])
}

test "work goes on while processors are shut out" {
  compare([
    :pass_open_lines(:plater, 0),
    :shut_out_or_readmit(:plater),
    :shut_out_or_readmit(:painter),
    :change([:retool(:milling)]),
    :change([:retool(:anodizing)]),
    :change([:assign(:painting, :plater)]),
    :change([:assign(:anodizing, :painter)]),
    measure(:plater, 0, :coating, :bad),
    :pass_open_lines(:ann, 0),
    :sign(:bo),
    :shut_out_or_readmit(:plater),
    :change([:retool(:anodizing)]),
    :pass_open_lines(:plater, 0),
  ])
}
