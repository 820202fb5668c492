#!/bin/sh
# Plays 85 minutes in the page, and follows the last of Kinimu's 1,892 coconuts by the keys alone.
set -e
cd "$(dirname "$0")/.."

steps='tab = open_blank_tab(); tab.add_gpu(); tab.resize(1_100, 700); tab.visit("/")
tab.click("Pause"); wait(20ms); tab.set_gpu_drawing(false); tab.set_frame_rate(4)
tab.click("Fast forward"); wait(85m / 4); tab.click("Pause")
tab.focus("Mixtures"); for key in ["right", "tab", "tab", "tab", "enter"] { tab.press(key) }
var seen = tab.texts(css(".painted b, .stranded b, h2, :focus"))
for key in ["end", "enter"] { tab.press(key) }
seen.append(tab.texts(css("h2"))); trace(seen.join(" / "))'

shown=$(echo "$steps" | paste -sd';' | stet eval site/src/app.stet --for 40m 2>&1)
echo "$shown"
echo "$shown" | grep -qF "146,355 / 20,007 / 1,892 on Kinimu's porch / 13 / Coconut 146,108, from"
