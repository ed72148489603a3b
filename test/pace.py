#!/usr/bin/env python3
"""Listens to the built page at every tempo, and while the tempo changes."""
import math
import random
import sys

sys.dont_write_bytecode = True
from support.pieces import CLOCK_TOWER
from support.recording import FAINT, PITCHES, TOLERANCE_MS, Recording
from support.runner import run_tests

BELLS_IN_TURN = [voice for voice, _ in CLOCK_TOWER]


def bar_ms(tempo):
    return 8 * 60_000 / tempo


def shown(studio):
    return int(studio.text_of(".tempo output"))


def open_at(studio, piece, tempo, latency_ms=0):
    studio.open(piece, latency_ms)
    while (now := shown(studio)) != tempo:
        studio.click("Slower" if tempo < now else "Faster")


def passings(recording, beat):
    """Each time at which the hand passed a beat, which is counted from 1."""
    times, frames = [], recording.frames
    for before, frame, after in zip(frames, frames[1:], frames[2:]):
        to_go, gone = (45 * (beat - 1) - before["hand"]) % 360, (frame["hand"] - before["hand"]) % 360

        # It may have waited for the sound until partway through the frame, so its speed is the next one's.
        if to_go < gone:
            speed = (after["hand"] - frame["hand"]) % 360 / (after["ms"] - frame["ms"])
            times.append(frame["ms"] - (gone - to_go) / speed)
    return times


def is_among(time, times, within=TOLERANCE_MS):
    return any(abs(time - it) <= within for it in times)


def expect_each_bell_on_its_beat(recording, start, end):
    """Each is struck just when the hand passes its beat, and then dies away undisturbed."""
    passed = {voice: passings(recording, beat) for voice, beat in CLOCK_TOWER}
    for voice, times in passed.items():
        heard = [time for time, it in recording.heard(start - 50, end + 50) if it == voice]
        for time in filter(lambda time: start <= time < end, times + heard):
            assert is_among(time, times) and is_among(time, heard), f"{voice} was passed at {times}, heard at {heard}"

    def ring(voice, now, life_ms):
        return max((math.exp((time - now) / life_ms) for time in passed[voice] if time < now), default=0)

    # This notices a tick that's doubled or cut short. Any strike blurs the pitches for a moment.
    strikes = sum(passed.values(), [])
    for moment in recording.moments[::5]:
        now = moment["ms"]
        for voice, strength in zip(PITCHES, moment["strengths"]):
            if any(start <= time < now < end for time in passed[voice]) and not is_among(now, strikes, 30):
                # The low bell has an overtone at the top bell's pitch.
                leeway = 0.005 + (0.04 * ring("Low", now, 200) if voice == "Top" else 0)
                assert abs(strength - 0.11 * ring(voice, now, 360)) < leeway, f"{voice} was at {strength} at {now}"


def test_every_tempo_is_true_and_each_bell_stays_on_its_beat(studio):
    for tempo in range(80, 321, 20):
        open_at(studio, "clock-tower", tempo)
        start = studio.click("Turn on sound")
        end = studio.wait(3 * bar_ms(tempo) - 100)
        studio.wait(100)
        recording = Recording(studio)
        expect_each_bell_on_its_beat(recording, start, end)
        heard = recording.heard(start, end)
        assert [voice for _, voice in heard] == BELLS_IN_TURN * 3, f"heard {heard}, at {tempo}"
        assert abs(heard[8][0] - heard[0][0] - 2 * bar_ms(tempo)) <= 4, f"heard {heard}, at {tempo}"


def test_the_bells_keep_their_pitches_as_the_bar_goes_from_two_seconds_to_four_and_to_six(studio):
    open_at(studio, "two-bells", 240)
    studio.click("Turn on sound")
    spells = []
    for presses, length in [([], 2000), (["Slower"] * 6, 4000), (["Slower"] * 2, 6000), (["Faster"] * 12, 1500)]:
        for label in ["Hold on beat 1", *presses, "Hold on beat 1"]:
            start = studio.click(label)
        spells.append((start, studio.wait(1.5 * length), length))

    # A bell is stronger at its own pitch than a third of a semitone to either side.
    recording = Recording(studio, [hertz * off for off in (1, 0.98, 1.02) for hertz in PITCHES.values()])
    for start, end, length in spells:
        heard = recording.heard(start, end)
        assert [voice for _, voice in heard] == ["Low", "High"] * 2, f"heard {heard}"
        assert abs(heard[2][0] - heard[0][0] - length) <= 4, f"heard {heard}, for a bar of {length}"
        for time, voice in heard:
            moment = next(moment for moment in recording.moments if moment["ms"] >= time + 100)
            own, flat, sharp = moment["strengths"][list(PITCHES).index(voice) :: 4]
            assert own > max(flat, sharp), f"{voice} is out of tune in a bar of {length}"


def test_no_tick_is_lost_doubled_or_off_its_beat_whenever_the_tempo_changes(studio):
    rng = random.Random(1)

    # The longer delay is that of wireless headphones, within which there may be several presses.
    for tempo, latency_ms in [(80, 0), (80, 200), (240, 0), (240, 200), (320, 0), (320, 200)]:
        open_at(studio, "clock-tower", tempo, latency_ms)
        start = studio.click("Turn on sound")
        while studio.wait(rng.choice([0, 16, 32, 64, 150])) < start + 7000:
            now = shown(studio)
            studio.click("Faster" if now == 80 else "Slower" if now == 320 else rng.choice(["Slower", "Faster"]))

        # A source that's been replaced rings on for up to a bar of its own tempo.
        end = studio.wait(bar_ms(80))
        studio.wait(100)
        assert studio.run("studio.loopCount()") == 4, "earlier loops were left running"
        recording = Recording(studio)
        expect_each_bell_on_its_beat(recording, start, end)
        assert len(recording.heard(start, end)) >= 8

        # Once the sound has arrived, the hand neither waits nor jumps.
        frames = [frame for frame in recording.frames if frame["ms"] > start + latency_ms + 50]
        steps = [(frame["hand"] - before["hand"]) % 360 for before, frame in zip(frames, frames[1:])]
        assert 0.7 < min(steps) and max(steps) < 4.1, f"it moved from {min(steps)} to {max(steps)} degrees in a frame"


def test_a_change_is_heard_by_the_next_tick_and_a_ringing_bell_rings_on_until_it_is_muted(studio):
    for is_muted in (False, True):
        open_at(studio, "two-bells", 240)
        start = studio.click("Turn on sound")
        studio.wait(368)
        for _ in range(6):
            changed = studio.click("Slower")
        if is_muted:
            studio.click("Mute")
        end = studio.wait(1500)
        recording = Recording(studio)
        if is_muted:
            recording.expect_silence(changed + 60, end)
            continue

        # The bells are two beats apart, and about half a beat of that had gone by at 240.
        (low_at, _), (high_at, _) = recording.heard(start, end)
        assert abs(high_at - low_at - (118 + 2 * 382)) <= TOLERANCE_MS, f"heard {low_at} and {high_at}"
        assert recording.peak(changed + 200, changed + 220) > FAINT, "the low bell was cut off"


def test_a_change_while_sound_is_refused_is_heard_once_it_is_allowed(studio):
    open_at(studio, "clock-tower", 240)
    studio.run("studio.refusesSound = true")
    for label in ["Turn on sound", *["Slower"] * 6]:
        studio.click(label)
        studio.wait(100)
    studio.run("studio.refusesSound = false")
    allowed = studio.click("Beat 3")
    end = studio.wait(2 * bar_ms(120) - 100)
    studio.wait(100)
    recording = Recording(studio)
    expect_each_bell_on_its_beat(recording, allowed + 20, end)
    assert [voice for _, voice in recording.heard(allowed, end)] == BELLS_IN_TURN * 2


def test_the_bells_are_back_on_their_beats_after_a_page_is_held_up_during_a_change(studio):
    def change(hold_ups):
        open_at(studio, "clock-tower", 240)
        studio.click("Turn on sound")
        studio.wait(200)
        running = studio.click_held_up("Faster", hold_ups)
        end = studio.wait(bar_ms(260) + 100)
        studio.wait(100)
        assert studio.run("studio.loopCount()") == 4, f"a loop was left running, for {hold_ups}"
        expect_each_bell_on_its_beat(Recording(studio), running + 20, end)

    change({})
    rng = random.Random(1)
    for call in rng.sample(studio.run("studio.calls"), 16):
        change({call: rng.choice([40, 200, 720, 2500])})


if __name__ == "__main__":
    run_tests()
