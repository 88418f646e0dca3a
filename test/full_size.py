#!/usr/bin/env python3
# Checks, on the built server and at the largest size that its limits allow, that:
# - it refuses to start with bad settings,
# - what a whole crew enters at once outlasts a kill,
# - a day's readings, orders and targets each have a limit,
# - a quarter in which every day is full can be shown and downloaded,
# - the fullest of those days is `too_late` for an operator, and
# - orders are saved while a crew is adding to a full week.
import concurrent.futures
import csv
import io
import json
import subprocess
import threading
import time

from harness import DATABASE_URL, PASSWORD, PROGRAM, SETTINGS, call, send, server, sign_in

READING = {"measure": "waste_flow", "value": 100, "taken_at": "2026-01-05T08:00:00Z"}
ENTERED_AT_ONCE = 300


def flood(path, token, body):
    """Repeats a request until the day has no room for it, and returns how many were accepted."""
    for accepted in range(3000):
        status, text = send("POST", path, token, body)
        if status != 201:
            assert json.loads(text)["error"] == "day_full", (path, status, text)
            return accepted
    raise AssertionError(f"nothing stops one account from filling a sheet by {path}")


def timed_get(path, token):
    began = time.monotonic()
    text = call("GET", path, token)
    print(f"{path}: {len(text)} characters in {time.monotonic() - began:.1f} s")
    return text


def run_sql(statement):
    subprocess.run(["psql", "-q", "-v", "ON_ERROR_STOP=1", "-c", statement, DATABASE_URL], check=True)


def hire(name, role, manager):
    """Adds an account, and returns its token."""
    call("POST", "/accounts", manager, {"name": name, "role": role, "password": PASSWORD})
    return sign_in(name)


def fill_quarter(orders_a_day, targets_a_day):
    """Gives each day 1,000 settled volumes and 1,000 solids readings, the most pairs possible. The last
    has as many again, as if ten more people had each used their share of a full day. Each day
    of December gets its orders and targets too. The orders have hours that outlast their shift, which
    makes their notes the longest."""
    run_sql(f"""
        insert into reading (measure, minutes, value, taken_at, day, shift, shift_date, recorder_id, recorded_at)
        select measure, minutes, value, (day + n * interval '40 s') at time zone 'UTC', day, 'day', day, id, now()
        from st_member, generate_series(timestamp '2025-10-01', '2025-12-31', '1 day') day,
          generate_series(0, case when day = '2025-12-31' then 1999 else 999 end) n,
          (values ('settled_volume', 30, 300), ('mixed_liquor_solids', null, 2500)) kind (measure, minutes, value);
        insert into wasting_order (rate, hours, issuer_id, issued_at, expires_at, day, shift, shift_date)
        select n, 12, id, (day + interval '8 h') at time zone 'UTC', (day + interval '18 h') at time zone 'UTC', day, 'day', day
        from st_member, generate_series(timestamp '2025-12-01', '2025-12-31', '1 day') day,
          generate_series(1, {orders_a_day}) n;
        insert into target_age (days, setter_id, set_at, day, shift, shift_date)
        select extract(day from day), id, (day + interval '8 h') at time zone 'UTC', day, 'day', day
        from st_member, generate_series(timestamp '2025-12-01', '2025-12-31', '1 day') day,
          generate_series(1, {targets_a_day}) n
        order by day;
        analyze reading, wasting_order, target_age
        """)


def fill_this_week():
    """Gives 4,000 readings to each day of this week, and to tomorrow in case midnight passes. With a
    target of 10, they suggest a rate of 112.64."""
    run_sql("""
        insert into reading (measure, value, taken_at, day, shift, shift_date, recorder_id, recorded_at)
        select measure, value, day::timestamp at time zone 'UTC', day, 'night', day - 1, id, now()
        from st_member, generate_series(-6, 1) n, generate_series(1, 800) repeats,
          lateral (select (now() at time zone 'UTC')::date + n) dates (day),
          (values ('aeration_volume', 4000), ('mixed_liquor_solids', 2500), ('waste_solids', 8000),
            ('effluent_solids', 10), ('influent_flow', 10000)) kind (measure, value)
        where name = 'meg';
        analyze reading
        """)


def keep_recording(token, until):
    """Enters readings until the event is set, or there's no room for them."""
    while not until.is_set():
        status, text = send("POST", "/readings", token, {"measure": "return_flow", "value": 100})
        if status != 201:
            assert json.loads(text)["error"] == "day_full", (status, text)
            return


def check_bad_settings():
    for name, value in [("SHIFTS", "day=06:00,night=06:00"), ("PLANT_TIME_ZONE", "Nowhere/Special")]:
        refused = subprocess.run([PROGRAM], env={**SETTINGS, name: value}, capture_output=True, text=True, timeout=30)
        assert refused.returncode == 2 and name in refused.stderr, refused


def enter_readings_at_once(manager):
    with concurrent.futures.ThreadPoolExecutor(12) as crew:
        list(crew.map(lambda _: call("POST", "/readings", manager, READING), range(ENTERED_AT_ONCE)))


def check_readings_were_kept(manager):
    assert len(json.loads(call("GET", "/days/2026-01-05", manager))["readings"]) == ENTERED_AT_ONCE


def check_limits(manager):
    """Whatever adds a line to a sheet has a limit. Returns one supervisor's for orders and for targets."""
    assert flood("/readings", manager, READING) == 2000 - ENTERED_AT_ONCE
    return flood("/wasting-orders", manager, {"rate": 120}), flood("/target-age", manager, {"days": 10})


def check_full_quarter(manager, orders_a_day, targets_a_day):
    fill_quarter(orders_a_day, targets_a_day)
    assert len(json.loads(timed_get("/days/2025-12-31", manager))["readings"]) == 4000

    days = json.loads(timed_get("/trend?days=92&to=2025-12-31", manager))["days"]
    assert [index["ml_per_g"] for day in days for index in day["volume_indexes"]] == [120] * 93_000
    assert [day.get("target_days") for day in days] == [None] * 61 + list(range(1, 32))
    assert [day["week"]["days_read"]["mixed_liquor_solids"] for day in days] == [1, 2, 3, 4, 5, 6] + [7] * 86

    lines = list(csv.DictReader(io.StringIO(timed_get("/sheets/2025-12", manager))))
    assert len(lines) == 32 * (2000 + 1000) + 31 * (orders_a_day + targets_a_day + 2)
    assert all(line["value"] == "120" for line in lines if line["entry"] == "sludge_volume_index")
    assert sum("ordered for 12.00 hours" in line["note"] for line in lines) == 31 * orders_a_day


def check_fullest_day_is_too_late(manager, operator):
    """That day is closed to an operator, and the manager can still void on it."""
    sheet = call("GET", "/days/2025-12-31", manager)
    voiding = (f"/readings/{json.loads(sheet)['readings'][-1]['id']}/void", {"reason": "x" * 200})
    for path, body in [("/readings", {**READING, "taken_at": "2025-12-31T08:00:00Z"}), voiding]:
        status, text = send("POST", path, operator, body)
        assert (status, json.loads(text)["error"]) == (403, "too_late"), (path, status, text)
    assert call("GET", "/days/2025-12-31", manager) == sheet
    call("POST", voiding[0], manager, voiding[1])


def check_orders_on_a_busy_week(manager, operator):
    """An order reads the whole week for its suggested rate, and a crew that's adding to that week
    doesn't keep it from being saved."""
    fill_this_week()
    supervisor = hire("sue", "supervisor", manager)
    call("POST", "/target-age", supervisor, {"days": 10})
    assert json.loads(timed_get("/wasting-advice", operator))["advice"]["rate"] == 112.64

    tablets = [hire(f"operator {n}", "operator", manager) for n in range(6)]
    done = threading.Event()
    with concurrent.futures.ThreadPoolExecutor(len(tablets)) as crew:
        recording = [crew.submit(keep_recording, tablet, done) for tablet in tablets]
        try:
            for batch in [{}] * 5 + [{"hours": 0.25}, {"hours": 12}]:
                began = time.monotonic()
                order = json.loads(call("POST", "/wasting-orders", supervisor, {"rate": 110, **batch}))
                print(f"an order on a full and busy week: {time.monotonic() - began:.1f} s")
                assert (order["rate"], order["target_days"], order["suggested_rate"]) == (110, 10, 112.64)
                assert order.get("hours") == batch.get("hours")
        finally:
            done.set()
    for tablet in recording:
        tablet.result()


def main():
    check_bad_settings()
    with server():
        manager = sign_in("meg")
        enter_readings_at_once(manager)

    # That server was killed, and the session has to outlast that too.
    with server():
        check_readings_were_kept(manager)
        orders_each, targets_each = check_limits(manager)
        supervisors = 10
        check_full_quarter(manager, supervisors * orders_each, supervisors * targets_each)
        operator = hire("oli", "operator", manager)
        check_fullest_day_is_too_late(manager, operator)
        check_orders_on_a_busy_week(manager, operator)


main()
