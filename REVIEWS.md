# Reviews

## 2027-01-09, after the Favor switch

**What I tried.** Through the rules: some 400 storms with and without a favor, and with extra mills; 40 random plays on scattered works, each of which a trial repeated exactly; and storms of 4,319 to 4,321 minutes with every plot dug. On the page: pressing things twice, a refused favor by key, letting go off the map, changing tools in mid-stroke, leaving during a skip, putting works back, starting over, a storm that misses the map, no works at all, 150 random steps, and windows from 320 to 1,366 pixels wide. I found no panic or lost water, and nothing that breaks a claim.

A plot is (column, row), and volumes are in m³. Unless it says otherwise, a case begins at minute 0, with the first works and wild weather off.

### Bugs

**1. Flooded homes wait beside an empty canal, with the sluice open.**
- *Input:* Favor Diepmeer, hold a cloudburst at (17, 8) from minute 500 to 900, and let go. On the page: open it, choose Cloudburst, favor Diepmeer, and hold the storm there for 30 seconds.
- *Right:* Oudedorp's mills run. A pump has to wait when the canal is short of room, and here it's empty, and the sluice could let out all that they'd lift. Their waiting gains Diepmeer nothing, since its mill is running flat out. README.md means to keep even fields from waiting beside an empty canal.
- *Seen:* From minute 870 to 943 the canal holds 60 of its 36,000, and the sluice lets out about 170 a minute of the 420 that it could. All 20 of Oudedorp's homes are flooded, yet it gets no room and lifts nothing. With none favored, it lifts 120 a minute then, and Diepmeer lifts the same 60. Over the whole storm, the favor takes Oudedorp's homes from 20,545 flooded minutes to 31,669, and Diepmeer's from 10,401 to 10,396.
- *Fields wait in the same way with none favored.* Hold a cloudburst at (9, 6) from minute 0 to 199. The sluice is open throughout, and the canal never holds over 120. Tulpwaard lifts nothing in all that time, says "Waits for homes", and has silt on 9 fields.

**2. A card says "Waits for the tide" during low tide.**
- *Input:* Open the page, favor Oudedorp at once, and watch for 25 seconds.
- *Right:* The card gives the real reason, which is that the favored district has the room. The tide that it names has already come.
- *Seen:* From minute 779 to 810, Tulpwaard says "Waits for the tide", while the gauge says "Sluice open for 2 h 40" or so. Oudedorp says it all through bug 1's wait. It happens with none favored too: in bug 1's storm, Oudedorp and Diepmeer both say it at minutes 760, 780 and 800.

### For the owner to decide

- **Other districts' fields still pump ahead of a favored one, and by a lot.** README.md gives this as a limit, but it's the ticket's own complaint. Favor Tulpwaard, and hold a gale at (7, 14) from minute 200 to 500. For 446 minutes before low tide, Tulpwaard is short and Oudedorp's fields have no share. In those minutes the mill at (11, 13), below the village, lifts 9,983 into the village's ditch, and Tulpwaard lifts 10,218.
- **So does a mill on the canal that serves no home,** which is also a limit. Place a pump at (31, 6) and ditches at (31, 7) and (31, 8), and favor Tulpwaard. Hold a cloudburst at (2, 12) from minute 200 to 350, and then a gale at (29, 9) until 500. For 393 minutes, Tulpwaard is short and Graswijk's fields have no share. That mill lifts 2,473 in them, and Tulpwaard 2,976.
- **A favor can cost other districts' homes far more than README.md's example** of 684 minutes to 807. Hold a cloudburst at (17, 7) from minute 557 to 832, and then a gale at (24, 17) until 992. Favoring Diepmeer takes its homes from 5,148 flooded minutes to 4,089, and Oudedorp's from 5,814 to 15,495. Even favoring Tulpwaard, which has no homes, can flood some that would have stayed dry: in the gale at (7, 14), Oudedorp's go from 0 to 124.
- **A favor can leave its own district worse off,** which nothing mentions. With a gale at (7, 16) from minute 200 to 500, favoring Oudedorp takes its own crops from 479 flooded minutes to 584, and Tulpwaard's from 14,275 to 18,263.
- **Rain on the sea dike jumps the canal.** Hold a cloudburst out at sea, at (3, 0.5), from minute 200 to 400. It doesn't reach the land, yet Tulpwaard's first row stands in up to 29 mm of water.
- **Rain on the sea north of the map isn't counted.** In a tall window, a shower held near the top adds nothing to the account.

The owner has already settled the limits on the forecast, the cap on the homes' need, a reload and the pointer, so they aren't listed again.

## 2027-01-09, a second look

**What I tried.** The last review covered sharing and the favor, so I looked at flood meadows, land that's cut off, and the pointer. Through the rules: flood meadows with and without a way to the canal, and 200,000 minutes of wild weather. On the built page, in Chromium and in real time: clicks that last as long as a hand's, three fingers, a canceled touch, turning a phone in mid-storm, two mouse buttons at once, keys after each kind of control, building while time stands still, and about 150 window sizes. I also lost the GPU during a run, in a test's tab. I found no panic, lost water or stuck storm. The last review's two bugs are still open.

Plots, volumes and cases are given as above.

### Bugs

**3. Flood meadows do nothing for threatened homes that have no way to the canal.**
- *Input:* Mark all 14 free meadows on Diepmeer's lowest terrace, and clear the mill at (20, 13). Hold a gale at (20, 14) from minute 200 to 350, and let go. On the page: turn off wild weather, and let the land dry. As the sluice shuts, hold a gale between Diepmeer's homes for 7.5 seconds. Try that storm again with those works.
- *Right:* The meadows take the ditch's water. README.md says that they do while their district "has a threatened home", and that a home is threatened at 25 mm. It denies cut-off land only room in the canal. These meadows could hold 70,000, and the terrace never has over 42,000. In a scratch copy with their inlets open, the homes scored 78 minutes, as they do with the mill standing.
- *Seen:* Diepmeer has a threatened home in all 1,849 minutes of the run, and the meadows take nothing from the ditch. They end with 19,295, beside a ditch that's 77 mm over its brim, and all six homes are still flooded. The homes score 10,359 minutes. On the page it's 172 h 41, against 1 h 15 with the mill. The same works do keep those homes dry in the first storm, so a player can't tell what went wrong.

**4. In a window of 1,001 to about 1,060 pixels, the map jumps under the pointer, and a click digs the wrong plots.**
- *Input:* Open the page at 1,024 by 768, and pause once the first storm has ended. Choose Ditch, and point at Nieuwland's lake, at pixel (908, 304). Click, and let the mouse slip by one pixel while it's down.
- *Right:* The map stays still, and one plot is dug, as it is at 1,280 by 800.
- *Seen:* Pointing there makes the hint two lines long, and the map shrinks by 18 pixels. Pressing makes it jump back. That one click digs (38, 12), (38, 13) and (39, 13), and four such clicks dug 12 plots. At the lake's north edge, the map jumps with every pixel that the mouse moves. This is the land that the guide tells the player to drain.

**5. A double click on "Leave without them" brings a storm, and the trial's best works are lost.**
- *Input:* At 1,280 by 800, let the first storm end, and turn off wild weather. Enter its trial with the storm tool, dig (9, 12), and run it, which makes that the best. Press Leave, and double-click "Leave without them", with each press lasting 70 ms. Wait 15 seconds, and press "Try that storm again".
- *Right:* The world is as it was left, and the trial still has its three scores. The player never meant to touch the map.
- *Seen:* The second press lands on the map, with the storm tool just handed back. A gale drops 40,000 on Diepmeer. That's now the last storm, so the first storm's scores and Best's works are gone for good. A test's `double_click` is too quick to show it.

**6. While time stands still, a district that has just been cut off says "Rain on the way".**
- *Input:* Turn off wild weather, pause just after the first storm has ended, and clear Diepmeer's mill at (20, 6).
- *Right:* The card says "Cut off", as it does once time passes. No rain is coming, and land with no way to the canal gets no room.
- *Seen:* Under a clear sky, it says "Rain on the way" and "Room for 3,996 of 12,199 m³". In a trial that starts on wet land, it says the same, with its own figures, for as long as the player builds.

### For the owner to decide

- **A windmill is drawn mostly on the plot to the west of its pump.** For all 11 first mills, the door, the middle of the tower and the hub are on that plot, so clicking there with Clear leaves the mill standing. On Oudedorp's eastern mill, it clears the ditch at (11, 6) instead, which cuts the village's ditch off from both mills. In the first storm, that takes the homes' score from 11 h 24 to 39 h 00. A mouse has the white frame to warn it, but a finger has nothing.
- **A card says "Pumping" while its homes are cut off and flooded,** if any other part of its district has water to lift. In bug 3, Diepmeer says so at minutes 450 and 700, with all six homes flooded. It tells of the stranded water only once the rest is dry.
- **A finger that taps or rests on a plot never gets its description,** with any tool. That's where the page says that a mill needs a ditch above the wall. README.md gives this limit only for keys.
- **Holding P down turns Pause on and off** with each repeat of the key.
