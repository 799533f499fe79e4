"""make_run.py FOLDER [SAMPLES [LAYOUT]]: leaves the files of a made-up batch run.

They're for plan.txt, or for by_stage.txt or flat.txt if LAYOUT is by_stage or flat.
"""
import heapq
import os
import random
import sys

MINUTE, HOUR = 60, 3600
BEGIN = 1_709_539_200  # 2024-03-04 08:00 UTC
OUTAGE_FROM, OUTAGE_TO = BEGIN + 40 * HOUR, BEGIN + 62 * HOUR
LAYOUTS = {
    "by_sample": "samples/{sample}/{stage}",
    "by_stage": "{stage}/{sample}/{stage}",
    "flat": "logs/{sample}.{stage}",
}

top = sys.argv[1]
samples = int(sys.argv[2]) if len(sys.argv) > 2 else 3000
layout = LAYOUTS[sys.argv[3] if len(sys.argv) > 3 else "by_sample"]
rng = random.Random(1)


def touch(name, at):
    path = os.path.join(top, name)
    os.makedirs(os.path.dirname(path), exist_ok=True)
    open(path, "x").close()
    os.utime(path, (at, at))


def run_stage(sample, stage, start, length, skew):
    """Leaves one stage's markers, by a clock that's `skew` ahead, and returns its true end."""
    name = layout.format(sample=f"s{sample:04}", stage=stage)
    touch(f"{name}.start.1", start + skew)
    if rng.random() < 0.005 or length > 20 * HOUR:
        start += length * rng.uniform(0.2, 0.4)
        touch(f"{name}.start.2", start + skew)
    touch(f"{name}.done", start + length + skew)
    return start + length


touch("index.start", BEGIN)
touch("index.done", BEGIN + 3 * HOUR)
slots_free_at = [BEGIN + 3 * HOUR] * (samples // 30 + 1)
for sample in range(samples):
    now = heapq.heappop(slots_free_at) + rng.uniform(0, 5 * MINUTE)
    if OUTAGE_FROM <= now < OUTAGE_TO:
        now = OUTAGE_TO
    slowdown = 12 if sample == samples * 19 // 20 else 3 if rng.random() < 0.003 else 1
    now = run_stage(sample, "align", now, rng.uniform(1.7, 2.3) * HOUR * slowdown, 0)
    skew = -4 * MINUTE if rng.random() < 0.002 else 0
    now = run_stage(sample, "call", now + rng.uniform(5, 90), rng.uniform(30, 50) * MINUTE, skew)
    heapq.heappush(slots_free_at, now)

touch("merge.start", max(slots_free_at) + 2 * HOUR)
touch("merge.done", max(slots_free_at) + 9 * HOUR)
