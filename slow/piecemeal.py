"""Checks that a report takes about as long when its results came one at a time as when they came
together. Postgres plans a query from its statistics, so this tries them missing, stale and fresh.
It empties the database in DATABASE_URL, so start it with slow/run."""
import itertools
import os
import shutil
import subprocess
import sys
import time

from service import PORTS, REQUIREMENTS, ok, revision, running, submission

# Work that grows with the lines times the submissions takes 25 to 70 times as long.
MAX_RATIO = 10
NUMBERS = [str(n) for n in range(REQUIREMENTS)]
PASSED = {"kind": "passed"}


def sql(statements):
    command = ["psql", "-X", os.environ["DATABASE_URL"], "-c", statements]
    done = subprocess.run(command, capture_output=True, text=True)
    assert done.returncode == 0, done.stderr


def add_part(engineer, name, numbers):
    part = ok(engineer, "/parts", {"number": name, "name": name})["id"]
    turn = {"code": "10", "process": "Turn", "tool": "T-1", "factory": "Wichita"}
    note = {"description": "No burrs", "operation": "10", "criterion": {"kind": "attribute"}}
    notes = [{"number": number, **note} for number in numbers]
    ok(engineer, f"/parts/{part}/revisions", revision(1, [turn], notes))
    return part


def pass_one_at_a_time(part, lines):
    """Saves a submission for each requirement on the drawing, spread over this many of its lines.
    That would take minutes through the server, or with the database's rules on."""
    sql(f"""
        alter table submission disable trigger user;
        alter table result disable trigger user;
        with saved as (
          insert into submission (part_id, revision, serial, reference, measured_by)
          select {part}, 1, 'SN-1', 'IR-1', id from account, generate_series(1, {REQUIREMENTS})
          where 'inspector' = any(roles) returning id)
        insert into result (
          part_id, revision, submission_id, position, requirement, reading, is_failure)
        select {part}, 1, id, 0, id % {lines}, jsonb_build_object('kind', 'passed'), false
        from saved;
        alter table submission enable trigger user;
        alter table result enable trigger user""")


def fail_one_at_a_time(part):
    """Turns every other one of those passes into a failure, which gets a waiver of its own."""
    sql(f"""
        alter table result disable trigger user;
        alter table disposition disable trigger user;
        update result set reading = jsonb_build_object('kind', 'failed'), is_failure = true
        where part_id = {part} and submission_id % 2 = 0;
        insert into disposition (
          part_id, revision, submission_id, requirements, decision, reference, reason, decided_by)
        select part_id, 1, submission_id, array[requirement], 'waiver', 'NCR-1', 'Accepted', id
        from result, account where part_id = {part} and is_failure and 'engineer' = any(roles);
        alter table result enable trigger user;
        alter table disposition enable trigger user""")


def timed(token, path, body=None):
    start = time.monotonic()
    return ok(token, path, body), time.monotonic() - start


def time_to_sign(other_parts, lines, statistics, has_failures):
    """Returns how long it takes to list the open lines, sign and read the report."""
    sql("drop schema public cascade; create schema public")
    with running(PORTS[:1]) as (engineer, inspector, writer):
        for n in range(other_parts):
            other = add_part(engineer, f"PIN-{n}", NUMBERS[:50])
            results = submission(NUMBERS[:50], PASSED)
            ok(inspector, f"/parts/{other}/revisions/1/submissions", results)

        part = add_part(engineer, "CASE-1", NUMBERS)
        if statistics == "stale":
            sql("analyze")
        if lines:
            pass_one_at_a_time(part, lines)
        if has_failures:
            fail_one_at_a_time(part)
        if statistics == "fresh":
            sql("analyze")

        first = f"/parts/{part}/revisions/1"
        shown, listing = timed(writer, f"{first}/open")
        rest = [line["requirement"]["number"] for line in shown["open"]]
        assert rest == NUMBERS[lines:]
        if rest:
            results = [{"requirement": number, "reading": PASSED} for number in rest]
            body = {"serial": "SN-1", "reference": "IR-2", "results": results}
            ok(inspector, f"{first}/submissions", body)

        _, signing = timed(writer, f"{first}/signature", {})
        report, reading = timed(writer, f"{first}/report")
        assert len(report["lines"]) == REQUIREMENTS and report["open_lines"] == 0
        assert report.get("waived_lines", 0) == ((lines + 1) // 2 if has_failures else 0)
        return listing + signing + reading


if not shutil.which("psql"):
    sys.exit("This needs psql.")

together = time_to_sign(0, 0, "missing", False)
cases = itertools.product([0, 20], [1, REQUIREMENTS], ["missing", "stale", "fresh"], [False, True])
ratios = {case: round(time_to_sign(*case) / together, 1) for case in cases}
assert max(ratios.values()) <= MAX_RATIO, ratios
