#!/usr/bin/env python3
"""What a page test can't do to its browser: kill it, freeze a tab, restart its graphics, make its
date jump, store half an emoji, and read the words on its canvas."""
import contextlib
import itertools
import json
import sys
import time

from support.chromium import Browser, run_checks
from support.orchard import (
    PAINT, PICTURE, SAVE, WATCH_PENS, WATCH_SIGNS, day, enter_date, habit, plant_and_check_run,
    reload_page, reload_with, reload_with_text, restart_graphics, saved_picture, settled_paint)

# Chromium holds its local storage back from the disk for at least five seconds.
SECONDS_BEFORE_THE_KILL = 3


def a_check_mark_outlasts_a_kill(profile, url):
    with Browser(profile, url) as browser:
        plant_and_check_run(browser)
        time.sleep(SECONDS_BEFORE_THE_KILL)

    with Browser(profile, url) as browser:
        browser.wait_for(PICTURE, "The orchard. Run has 1 blossom.")


def today_is_the_new_day_just_after_waking(profile, url):
    with Browser(profile, url) as browser:
        browser.set_date("2027-03-18")
        reload_page(browser)
        plant_and_check_run(browser)
        browser.set_date("2027-03-20")
        browser.click("Run, today")
        browser.wait_for(PICTURE, "The orchard. Run has 2 blossoms.")
        browser.set_date("2027-03-22")
        browser.press("1", code="Digit1")
        browser.wait_for(PICTURE, "The orchard. Run has 3 blossoms.")


def saving_goes_on_after_a_save_that_was_cut_inside_an_emoji(profile, url):
    with Browser(profile, url) as browser:
        reload_with_text(browser, '{"habits":[{"name":"\ud83c')
        browser.wait_for_text("couldn't be read")
        plant_and_check_run(browser)
        browser.wait_for(f"JSON.parse({SAVE}).habits[0].checks.length", 1)


def a_frozen_tab_ends_only_the_rest_that_it_asked_about(profile, url):
    habits = [habit(1, "Run", resting_from=day("2027-03-17")), habit(2, "Stretch")]
    rest_note = "document.querySelector('#card-1 .endless-rest span')?.innerText"
    with Browser(profile, url) as browser:
        browser.set_date("2027-03-18")
        reload_with(browser, habits)
        first = browser.tab
        browser.open_tab()
        browser.set_date("2027-03-18")
        reload_page(browser)
        second = browser.tab

        @contextlib.contextmanager
        def while_the_form_sleeps():
            browser.tab = first
            browser.click("Back on… for Run")
            enter_date(browser, "2027-03-24")
            browser.call("Page.setWebLifecycleState", state="frozen")
            browser.tab = second
            browser.call("Page.bringToFront")
            yield
            saved = browser.run(SAVE)
            browser.tab = first
            browser.call("Page.setWebLifecycleState", state="active")
            browser.wait_for(SAVE, saved)
            browser.click("Save")

        with while_the_form_sleeps():
            browser.click("Resume Run")
            browser.click("Run")
            browser.wait_for("!!document.querySelector('#back')", True)
            browser.click("Plan rest")
            enter_date(browser, "2027-03-15")
            browser.click("No end")
            browser.click("Plan it")
            browser.wait_for(rest_note, "Resting from Mar 15 until you resume")
            browser.click("Whole orchard")

        browser.wait_for_text("so nothing was changed.")
        browser.wait_for(rest_note, "Resting from Mar 15 until you resume")
        browser.click("Cancel")
        with while_the_form_sleeps():
            browser.click("Stretch, today")

        browser.wait_for_text("day back is Mar 24, 2027.")
        browser.wait_for(PICTURE, "The orchard. Run has 0 blossoms. Stretch has 1 blossom.")


def the_picture_comes_back_after_the_graphics_restart(profile, url):
    run = habit(1, "Run", checks=[day("2027-03-01"), day("2027-03-02"), day("2027-03-03")])
    with Browser(profile, url) as browser:
        browser.reduce_motion()
        browser.set_date("2027-03-18")
        reload_with(browser, [run, habit(2, "Stretch"), habit(3, "Read")])
        three_blossoms = settled_paint(browser)
        browser.click("Run, today")
        four_blossoms = settled_paint(browser)
        browser.click("Run, today")
        browser.wait_for(PAINT, three_blossoms)

        restart_graphics(browser)
        browser.wait_for(PAINT, three_blossoms)
        browser.click("Run, today")
        browser.wait_for(PAINT, four_blossoms)

        browser.press("s", code="KeyS")
        browser.wait_for("document.querySelector('.piles')?.innerText.match(/\\d/g).join('')",
                         "1111000")
        piles = settled_paint(browser)
        restart_graphics(browser)
        browser.wait_for(PAINT, piles)


def whichever_canvas_is_wiped_all_is_painted_as_it_was(profile, url):
    with Browser(profile, url) as browser:
        browser.reduce_motion()
        browser.run_before_each_load(WATCH_PENS)
        reload_page(browser)
        browser.click("Morning run")
        browser.click("Earlier month")
        browser.fill('[aria-label="Day shown"]', -40)
        browser.wait_for("!!document.querySelector('.when')", True)

        # That's a close-up of the sample in the past, and then its piles.
        for next_button in ["Shake", "Gather"]:
            paint, picture = settled_paint(browser), saved_picture(browser, profile)
            for i in range(browser.run("pens.size")):
                browser.run(f"wipe([...pens][{i}])")
                browser.wait_for(PAINT, paint)

            # What was wiped out of sight shows only once the picture is painted again.
            browser.run("wipe(document.querySelector('#orchard').getContext('2d'))")
            browser.wait_for(PAINT, paint)
            restart_graphics(browser)
            browser.wait_for(PAINT, paint)
            if saved_picture(browser, profile) != picture:
                sys.exit("A picture that's saved after a restart isn't the same.")
            browser.click(next_button)


def a_three_year_tree_has_a_tag_for_each_year(profile, url):
    years = ["2024", "2025", "2026", "2027"]
    with Browser(profile, url) as browser:
        browser.set_date("2027-03-01")
        reload_with(browser, [habit(1, "Run", planted=day("2024-02-25"))])
        browser.run_before_each_load(WATCH_SIGNS)
        browser.reduce_motion()
        for width in [1280, 390, 320]:
            browser.resize(width, 800)
            reload_page(browser)
            browser.wait_for("Object.keys(signs).join()", "Run")
            browser.click("Run")
            browser.wait_for("Object.keys(signs).join()", ",".join(years + ["Run"]))
            boards = [json.loads(browser.run(f"JSON.stringify(signs[{year}])")) for year in years]
            for (x, y, w, h), (x2, y2, w2, h2) in itertools.combinations(boards, 2):
                if x < x2 + w2 and x2 < x + w and y < y2 + h2 and y2 < y + h:
                    sys.exit(f"At {width} pixels, a tag covers another: {boards}")


run_checks([
    a_check_mark_outlasts_a_kill,
    today_is_the_new_day_just_after_waking,
    saving_goes_on_after_a_save_that_was_cut_inside_an_emoji,
    a_frozen_tab_ends_only_the_rest_that_it_asked_about,
    the_picture_comes_back_after_the_graphics_restart,
    whichever_canvas_is_wiped_all_is_painted_as_it_was,
    a_three_year_tree_has_a_tag_for_each_year,
])
