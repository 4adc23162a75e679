#!/usr/bin/env python3
"""Sails known legs, and reads the rules back from the SVG's own coordinates."""
import math
import os
import subprocess
import xml.etree.ElementTree as xml

SVG = "{http://www.w3.org/2000/svg}"
WIND = 10


def boat_speed(angle):
    speed = 7 * math.sin(math.radians(min(abs(angle) * 1.2, 90))) ** 2
    speed -= max(abs(angle) - 120, 0) * 0.04
    return speed * (0.9 if angle < 0 else 1)


# Each leg is an angle and its seconds. The two brief ones leave too few steady samples.
legs = [(angle, 60) for angle in range(35, 180, 5) if angle != 90] + [(90, 15)]
legs += [(-angle, 60) for angle in range(60, 135, 5)] + [(-40, 15)]
rows = []
for number, (angle, seconds) in enumerate(legs):
    speed = boat_speed(angle)
    ahead = WIND * math.cos(math.radians(angle)) + speed
    abeam = WIND * math.sin(math.radians(angle))
    felt = f"{math.hypot(ahead, abeam):.3f},{math.degrees(math.atan2(abeam, ahead)):.2f}"
    rows += [f"{number * 1000 + at},{speed:.3f},{felt}" for at in range(seconds + 20)]
log = "time,bsp,aws,awa\n" + "\n".join(rows) + "\nnonsense\n"

run = subprocess.run(
    [os.environ["PROGRAM"], "draw", "-"], input=log, capture_output=True, encoding="utf-8", check=True
)
picture = xml.fromstring(run.stdout)
groups = {group.find(SVG + "title").text: group for group in picture.iter(SVG + "g")}
texts = [text.text for text in picture.iter(SVG + "text")]

# The scale comes from the outer ring and its label, as it does for a reader.
face = picture.find(SVG + "circle")
center_x, center_y, radius = (float(face.get(name)) for name in ("cx", "cy", "r"))
outer_knots = max(int(text[:-3]) for text in texts if text.endswith(" kn") and text[:-3].isdigit())


def angle_and_speed(x, y):
    right, up = float(x) - center_x, center_y - float(y)
    return round(math.degrees(math.atan2(right, up))), math.hypot(right, up) / radius * outer_knots


def check_side(side, spans):
    lines = [
        [angle_and_speed(*point.split(",")) for point in line.get("points").split()]
        for line in groups[f"8–12 kn, {side} tack"].iter(SVG + "polyline")
    ]
    assert [(line[0][0], line[-1][0]) for line in lines] == spans, lines

    drawn = dict(point for line in lines for point in line)
    for angle, speed in drawn.items():
        assert abs(speed - boat_speed(angle)) < 0.15, (angle, speed)

    for goal, sign in (("upwind", 1), ("downwind", -1)):
        [marker] = [group for title, group in groups.items() if f"{side} tack, best {goal}" in title]
        dot = marker.find(SVG + "circle")
        angle, speed = angle_and_speed(dot.get("cx"), dot.get("cy"))
        assert drawn[angle] == speed

        progress = {at: sign * drawn[at] * math.cos(math.radians(at)) for at in drawn}
        assert progress[angle] > max(progress.values()) - 0.005
        is_hollow = dot.get("fill") == "#ffffff"
        assert is_hollow == any(angle in span for span in spans)


check_side("starboard", [(35, 85), (95, 175)])
check_side("port", [(-60, -130)])

account = texts[texts.index(f"Log rows: {len(rows) + 1:,}") + 1 :]
assert account == [
    "used", f"{(len(legs) - 2) * 60:,}",
    "malformed row", "1",
    "near a gap or an end of a log", f"{len(legs) * 20:,}",
    "too few samples at that angle", "30",
], account
