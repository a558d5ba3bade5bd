// How a revision's operations and lines are saved as rows, and loaded again.
import json { Json }
import sql { Row }
import server/db { Tx }
import ./access { LockedPart, VisiblePart }
import ./rules/criteria { Criterion }
import ./rules/plans { Change, Line, Lines, Operation, Plan, Requirement }
import ./rules/words { Code, Name, Prose }

pub data NewRevision is Json { revision: Int, drawing: Name, reason: Prose, plan: Plan }

data OperationRow is Row { part_id: Int, revision: Int, position: Int, operation: Operation }

data RequirementRow is Row {
  part_id: Int,
  revision: Int,
  position: Int,
  number: Code,
  description: Prose,
  operation_code: Code,
  criterion: json.AsText<Criterion>,
  changed_in: Int,
  changes: List<Change>,
}

pub fn save(edit tx: Tx, locked: LockedPart, new: NewRevision, lines: Lines) {
  claim if succeeds {
    any Tx.insert_all<access.Requirements, sql.Everyone, RequirementRow>(_, _, saved) returned _ {
      saved == to_rows(locked.part.id, new.revision, lines)
    }
  }

  (part_id, revision) = (locked.part.id, new.revision)
  tx.execute("""
    insert into {locked.revisions()} (part_id, revision, drawing, reason, created_by)
    values ({part_id}, {revision}, {new.drawing}, {new.reason}, {locked.holder})
    """)
  tx.must_change("update {locked.row()} set latest_revision = {revision} where id = {part_id}")

  var operations = List<OperationRow>()
  for position, operation in new.plan.operations {
    operations.push(OperationRow { part_id, revision, position, operation })
  }

  _ = tx.insert_all(locked.operations(), operations)
  _ = tx.insert_all(locked.requirements(), to_rows(part_id, revision, lines))
}

fn to_rows(part_id: Int, revision: Int, lines: Lines) -> List<RequirementRow> {
  claim result.size == lines.size
  claim every at, row in result {
    (row.part_id, row.revision, row.position) == (part_id, revision, at)
      and stores(row, lines.values()[at])
  }

  var rows = List<RequirementRow>()
  for _, line in lines {
    rows.push(RequirementRow {
      part_id,
      revision,
      position: rows.size,
      number: line.requirement.number,
      description: line.requirement.description,
      operation_code: line.requirement.operation,
      criterion: json.AsText(line.requirement.criterion),
      changed_in: line.changed_in,
      changes: line.changes,
    })
  }

  rows
}

pub fn load_operations(edit tx: Tx, part: VisiblePart, revision: Int) -> List<Operation> {
  tx.all<Operation>(
    "select * from {part.operations()} where revision = {revision} order by position"
  )
}

// Returns the revision's lines that the caller may see.
pub fn load_lines(edit tx: Tx, part: VisiblePart, revision: Int) -> Lines {
  claim if succeeds {
    any Tx.all<RequirementRow>(_, _) returned found {
      every row in found { result.has(row.number) }
    }
  }

  operations = load_operations(edit tx, part, revision)
  rows = tx.all<RequirementRow>(
    "select * from {part.requirements()} where revision = {revision} order by position"
  )

  to_lines(operations, rows)
}

fn to_lines(operations: [Operation], take rows: List<RequirementRow>) -> Lines {
  // No row is left out, and each line is what a row stores, with the operation that it names.
  claim every row in old rows { result.has(row.number) }
  claim every number, line in result {
    line.requirement.number == number
      and line.operation.code == line.requirement.operation
      and operations.has(line.operation)
      and any row in old rows { stores(row, line) }
  }

  by_code = Map.of(operations, operation => (operation.code, operation))
  var lines = Lines()
  for row in take rows {
    lines[row.number] = Line {
      operation: by_code.get(row.operation_code) else panic("a foreign key ensures the operation"),
      requirement: Requirement {
        number: row.number,
        description: row.description,
        operation: row.operation_code,
        criterion: row.criterion.value,
      },
      changed_in: row.changed_in,
      changes: row.changes,
    }
  }

  lines
}

spec fn stores(row: RequirementRow, line: Line) -> Bool {
  // A new field won't compile until it's listed here.
  Line { requirement, operation: _, changed_in, changes } = line
  Requirement { number, description, operation, criterion } = requirement
  (row.number, row.description, row.operation_code) == (number, description, operation)
    and (row.criterion.value, row.changed_in, row.changes) == (criterion, changed_in, changes)
}
