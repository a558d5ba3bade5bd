// The small world that the model's histories are set in: four features, three operations and four
// workers, the edits that a drawing can get, and how each is written as JSON.
import json
import ../scenes

pub table Feature | number: Str | description: Str {
  bore            | "1"         | "Bore diameter"
  burrs           | "2"         | "No burrs"
  coating         | "3"         | "Coating thickness"
  color           | "4"         | "Color matches"
}

pub table Stage | code: Str {
  milling       | "10"
  anodizing     | "20"
  painting      | "30"
}

// Ann and Bo may measure any line, decide and sign. The other two are outside processors.
pub table Worker | account: Int | is_outside: Bool {
  ann            | 5            | false
  bo             | 6            | false
  plater         | 4            | true
  painter        | 7            | true
}

pub data Callout { stage: Stage, is_loosened: Bool = false, is_reworded: Bool = false }
data Setup { process: Text, tool: Text, factory: Text, processor: Worker? }

// `features` and `stages` are those in the plan. A dropped one keeps its callout or its setup, in
// case it's restored.
pub data Drawing {
  features: List<Feature>,
  stages: List<Stage>,
  callouts: List<Callout>,
  setups: List<Setup>,
}

// This is `scenes.bracket_plan`, with an operation that nothing names yet.
pub fn first_drawing() -> Drawing {
  Drawing {
    features: [:bore, :burrs, :coating],
    stages: [:milling, :anodizing, :painting],
    callouts: [Stage.milling, :milling, :anodizing, :painting].map(stage => Callout { stage }),
    setups: [
      Setup { process: "Mill", tool: "T-1", factory: "Wichita", processor: none },
      Setup { process: "Anodize", tool: "Tank 3", factory: "Tulsa", processor: :plater },
      Setup { process: "Paint", tool: "Booth 1", factory: "Enid", processor: none },
    ],
  }
}

// Most of these undo themselves if they're made twice.
pub type Edit =
  | reorder
  | reorder_stages
  | add_or_drop(Feature)
  | add_or_drop_stage(Stage)
  | move(Feature, Stage)
  | loosen(Feature)
  | reword(Feature)
  | reprocess(Stage)
  | retool(Stage)
  | relocate(Stage)
  | assign(Stage, Worker)  // An employee stands for the supplier's own shop.

pub fn Drawing.apply(edit self, made: Edit) {
  match made {
    :reorder => @features.reverse()
    :reorder_stages => @stages.reverse()
    :add_or_drop(feature) => if not @features.has(feature) {
      @features.push(feature)
    } else if @features.size > 1 {
      @features.retain(each => each != feature)
    }
    :add_or_drop_stage(stage) => if @stages.has(stage) {
      @stages.retain(each => each != stage)
    } else {
      @stages.push(stage)
    }
    :move(feature, stage) => @callouts[Int(feature)].stage = stage
    :loosen(feature) => if feature is :bore | :coating {
      flip(edit @callouts[Int(feature)].is_loosened)
    }
    :reword(feature) => flip(edit @callouts[Int(feature)].is_reworded)
    :reprocess(stage) => respell(edit @setups[Int(stage)].process)
    :retool(stage) => respell(edit @setups[Int(stage)].tool)
    :relocate(stage) => respell(edit @setups[Int(stage)].factory)
    :assign(stage, worker) => @setups[Int(stage)].processor = if worker.is_outside {
      some(worker)
    } else {
      none
    }
  }
}

fn flip(edit flag: Bool) { flag = not flag }
fn respell(edit name: Text) { name = name.strip_suffix(" B") else "{name} B" }

// The requirement and the operation behind it, if the drawing has it.
pub fn Drawing.work(self, feature: Feature) -> (Callout, Setup)? {
  if not @features.has(feature) { return none }
  callout = @callouts[Int(feature)]
  (callout, @setups[Int(callout.stage)])
}

pub fn Drawing.setup(self, stage: Stage) -> Setup? {
  if @stages.has(stage) { @setups[Int(stage)] } else { none }
}

pub fn Drawing.changed_stages(self, before: Drawing) -> List<Stage> {
  @stages.filter(stage => @setup(stage) != before.setup(stage))
}

pub fn Drawing.names(self, stage: Stage) -> Bool {
  @features.any(feature => @callouts[Int(feature)].stage == stage)
}

pub fn Drawing.gives_to(self, stage: Stage, worker: Worker) -> Bool {
  @setup(stage)?.processor == worker
}

pub fn Drawing.features_for(self, worker: Worker) -> List<Feature> {
  @features.filter(feature => not worker.is_outside or @work(feature)?.1.processor == worker)
}

pub fn Drawing.plan(self) -> Text {
  operations = @stages.map(stage => {
    setup = @setups[Int(stage)]
    json.object()
      .put("code", stage.code)
      .put("process", setup.process)
      .put("tool", setup.tool)
      .put("factory", setup.factory)
      .put("processor_id", setup.processor?.account)
      .finish()
  })

  requirements = @features.map(feature => {
    callout = @callouts[Int(feature)]
    json.object()
      .put("number", feature.number)
      .put("description", feature.description + if callout.is_reworded { " (all)" } else { "" })
      .put("operation", callout.stage.code)
      .object("criterion", criterion(feature, callout.is_loosened))
      .finish()
  })

  "\{\"operations\":[{operations.join(",")}],\"requirements\":[{requirements.join(",")}]}"
}

fn criterion(feature: Feature, is_loosened: Bool) -> json.Writer {
  match feature {
    :bore => json.object()
      .put("kind", "dimension")
      .put("nominal", "25.4")
      .put("plus", if is_loosened { "0.06" } else { "0.05" })
      .put("minus", "0.05")
      .put("unit", "mm")
    :coating => json.object()
      .put("kind", "limits")
      .put("min", if is_loosened { 17 } else { 18 })
      .put("max", 25)
      .put("unit", "um")
    :burrs | :color => json.object().put("kind", "attribute")
  }
}

// A `no_go` is a failure that has no value, whatever the criterion.
pub type Finding = good | bad | no_go

type OneOrTwo = Int where 1 <= it <= 2

// Which sample is measured, and in how many places.
pub data Sample { serial: OneOrTwo = 1, places: OneOrTwo = 1 }

// Loosening a tolerance doesn't move the limit that these are on, or just beyond.
pub fn result(feature: Feature, found: Finding, places: Int) -> Text {
  if found is :no_go { return scenes.verdict(feature.number, "failed") }
  passes = found is :good
  match feature {
    :bore => scenes.bore("25.4 ".repeat(places - 1) + if passes { "25.35" } else { "25.349999999" })
    :coating =>
      scenes.coating("20 ".repeat(places - 1) + if passes { "25" } else { "25.000000001" })
    :burrs | :color => scenes.verdict(feature.number, if passes { "passed" } else { "failed" })
  }
}
