#!/usr/bin/env python3
"""Takes the largest drawing that the limits allow from its plan to its signature, and then races
two copies of the built server on one database."""
import json
from concurrent.futures import ThreadPoolExecutor

from service import (
    PORTS, REQUIREMENTS, call, filled, hire, ok, rename_everyone, revision, running, submission
)

OPERATIONS, VALUES, MAX_BODY = 500, 200, 4 << 20


def largest_drawing(engineer, inspector, writer):
    part = ok(engineer, "/parts", {"number": "CASE-1", "name": "Fan case"})
    revisions = f"/parts/{part['id']}/revisions"
    name = filled("", 200)
    operations = [
        {"code": str(n), "process": name, "tool": name, "factory": name} for n in range(OPERATIONS)
    ]
    numbers = [str(n) for n in range(REQUIREMENTS)]
    criterion = {"kind": "dimension", "nominal": 0, "plus": 9e9, "minus": 9e9, "unit": "in"}
    requirements = [
        {
            "number": n,
            "description": "d" * 420,
            "operation": str(int(n) % OPERATIONS),
            "criterion": criterion,
        }
        for n in numbers
    ]
    first = revision(1, operations, requirements)
    assert len(json.dumps(first, ensure_ascii=False).encode()) > MAX_BODY * 0.98
    ok(engineer, revisions, first)
    assert len(ok(writer, f"{revisions}/1/open")["open"]) == REQUIREMENTS

    # One submission has every line, and the rest replace those with the longest readings.
    short = {"kind": "measured", "values": [1], "unit": "mm"}
    whole = submission(numbers, short)
    for result in whole["results"]:
        del result["gauge"]
    saved = ok(inspector, f"{revisions}/1/submissions", whole)
    kept = ok(writer, f"/parts/{part['id']}/submissions/{saved['id']}")
    assert len(kept["results"]) == REQUIREMENTS
    long = {**short, "values": ["-1234567890.123456789"] * VALUES}
    for at in range(0, REQUIREMENTS, 700):
        ok(inspector, f"{revisions}/1/submissions", submission(numbers[at : at + 700], long))

    operations[0]["tool"] = "T-2"
    impact = ok(engineer, revisions, revision(2, operations, requirements))
    assert ok(writer, f"{revisions}/2/changes") == impact
    assert len(ok(writer, f"{revisions}/2/plan")["requirements"]) == REQUIREMENTS
    reopened = [line["requirement"]["number"] for line in ok(writer, f"{revisions}/2/open")["open"]]
    assert reopened == numbers[::OPERATIONS]
    assert call(writer, f"{revisions}/2/signature", {})[0] == 409

    ok(inspector, f"{revisions}/2/submissions", submission(reopened, long))
    ok(writer, f"{revisions}/2/signature", {"draft": ok(writer, f"{revisions}/2/report")["draft"]})
    lines = ok(writer, f"{revisions}/2/report")["lines"]
    assert [line["requirement"]["number"] for line in lines] == numbers
    assert all(line["evidence"]["reading"] == long for line in lines)
    assert sum(line["is_carried_forward"] for line in lines) == REQUIREMENTS - len(reopened)

    # Every line passes for revision 4, and then fails for revision 3. That reopens the unchanged.
    ok(engineer, revisions, revision(3, operations, requirements))
    operations[0]["tool"] = "T-3"
    ok(engineer, revisions, revision(4, operations, requirements))
    ok(inspector, f"{revisions}/4/submissions", whole)
    field = "results[0].requirement"
    assert refusal(inspector, f"{revisions}/3/submissions", whole) == ("overtaken", field)
    whole["results"][0]["reading"] = {"kind": "failed"}
    assert ok(inspector, f"{revisions}/3/submissions", whole)["overtaken"] == numbers[1:]
    for result in whole["results"]:
        result["reading"] = {"kind": "failed"}
    late = ok(inspector, f"{revisions}/3/submissions", whole)
    assert late["nonconforming"] == numbers
    failed = [line["requirement"]["number"] for line in ok(writer, f"{revisions}/4/open")["open"]]
    assert failed == [n for n in numbers if n not in reopened]

    # One disposition, with the longest texts, waives all of those.
    ok(engineer, f"{revisions}/4/dispositions", disposition(late["id"], failed, "waiver"))
    ok(writer, f"{revisions}/4/signature", {})
    assert ok(writer, f"{revisions}/4/report")["waived_lines"] == len(failed)

    # Every operation moves, and the last has lost its requirements.
    moved = [{**each, "factory": filled("Tulsa", 200)} for each in operations]
    fewer = [each for each in requirements if each["operation"] != moved[-1]["code"]]
    last = f"plan.operations[{OPERATIONS - 1}]"
    assert refusal(engineer, revisions, revision(5, moved, fewer)) == ("unchecked_operation", last)


def every_line_fails_twice(engineer, inspector, writer):
    """The numbers, readings and texts are all as long as they may be."""
    part = ok(engineer, "/parts", {"number": "CASE-2", "name": "Fan case"})
    revisions = f"/parts/{part['id']}/revisions"
    first = f"{revisions}/1"
    numbers = [filled(n, 64) for n in range(REQUIREMENTS)]
    turn = {"code": "10", "process": "Turn", "tool": "T-1", "factory": "Wichita"}
    limits = {"kind": "limits", "max": 0, "unit": "mm"}
    size = {"description": "Size", "operation": "10", "criterion": limits}
    requirements = [{"number": n, **size} for n in numbers]
    ok(engineer, revisions, revision(1, [turn], requirements))
    retooled = revision(2, [{**turn, "tool": "T-2"}], requirements)

    def measure(value, by=inspector, count=VALUES):
        reading = {"kind": "measured", "values": [value] * count, "unit": "mm"}
        for at in range(0, REQUIREMENTS, 625):
            some = numbers[at : at + 625]
            yield ok(by, f"{first}/submissions", submission(some, reading))["id"], some

    for _ in range(2):
        for saved, some in measure("1234567890.123456789"):
            status, reply = call(engineer, revisions, retooled)
            assert status == 409 and any(n in json.loads(reply)["error"] for n in some)
            ok(engineer, f"{first}/dispositions", disposition(saved, some, "rework"))
    too_many = disposition(saved, some + numbers, "rework")
    assert refusal(engineer, f"{first}/dispositions", too_many)[1] == f"requirements[{len(some)}]"
    assert len(ok(writer, f"{first}/open")["open"]) == REQUIREMENTS

    # Ann's passes are replaced by ones that are too short to answer those failures.
    ann = hire("inspector", "writer")
    list(measure(0, by=ann))
    list(measure(0, count=1))
    status, reply = call(ann, f"{first}/signature", {})
    assert (status, json.loads(reply)["code"]) == (403, "own_measurement")

    # The report keeps the names that it's signed with.
    list(measure("-1234567890.123456789"))
    corrected = filled("Corrected", 200)
    rename_everyone(corrected)
    ok(ann, f"{first}/signature", {})
    rename_everyone(filled("Later", 200))
    lines = ok(writer, f"{first}/report")["lines"]
    assert {line["evidence"]["measured_by_name"] for line in lines} == {corrected}
    settled = [[failure["is_settled"] for failure in line["failures"]] for line in lines]
    assert settled == [[True, True]] * REQUIREMENTS
    assert len(ok(engineer, revisions, retooled)["recheck"]) == REQUIREMENTS


def disposition(submission_id, numbers, decision):
    texts = {"reference": filled("NCR", 200), "reason": filled("Honed", 2000)}
    return {"submission_id": submission_id, "requirements": numbers, "decision": decision, **texts}


def refusal(token, path, body):
    reply = json.loads(call(token, path, body)[1])
    return reply["code"], reply["field"]


def race_a_failure_with_a_signature(engineer, inspector, writer, number):
    part = ok(engineer, "/parts", {"number": number, "name": "Pin"})
    revisions = f"/parts/{part['id']}/revisions"
    turn = {"code": "10", "process": "Turn", "tool": "T-1", "factory": "Wichita"}
    note = {"number": "1", "description": "No burrs", "operation": "10"}
    ok(engineer, revisions, revision(1, [turn], [{**note, "criterion": {"kind": "attribute"}}]))
    ok(inspector, f"{revisions}/1/submissions", submission(["1"], {"kind": "passed"}))

    failure = submission(["1"], {"kind": "failed"})
    with ThreadPoolExecutor(2) as pool:
        calls = [
            pool.submit(call, inspector, f"{revisions}/1/submissions", failure, PORTS[0]),
            pool.submit(call, writer, f"{revisions}/1/signature", {}, PORTS[1]),
        ]
    assert sorted(each.result()[0] for each in calls) == [201, 409]
    report = ok(writer, f"{revisions}/1/report")
    assert ("signature" in report) == (report["open_lines"] == 0)


with running(PORTS) as people:
    largest_drawing(*people)
    every_line_fails_twice(*people)
    for attempt in range(40):
        race_a_failure_with_a_signature(*people, f"PIN-{attempt}")
