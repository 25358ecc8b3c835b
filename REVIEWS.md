# Reviews

## 2027-01-09, after the Favor switch

**What I tried.** Through the rules: some 400 storms with and without a favor, and with extra mills; 40 random plays on scattered works, each of which a trial repeated exactly; and storms of 4,319 to 4,321 minutes with every plot dug. On the page: pressing things twice, a refused favor by key, letting go off the map, changing tools in mid-stroke, leaving during a skip, putting works back, starting over, a storm that misses the map, no works at all, 150 random steps, and windows from 320 to 1,366 pixels wide. I found no panic or lost water, and nothing that breaks a claim.

A plot is (column, row), and volumes are in m³. Unless it says otherwise, a case begins at minute 0, with the first works and wild weather off.

### Bugs

**1. Flooded homes wait beside an empty canal, with the sluice open.**
- *Input:* Favor Diepmeer, hold a cloudburst at (17, 8) from minute 500 to 900, and let go. On the page: open it, choose Cloudburst, favor Diepmeer, and hold the storm there for 30 seconds.
- *Right:* Oudedorp's mills run. A pump has to wait when the canal is short of room, and here it's empty, and the sluice could let out all that they'd lift. Their waiting gains Diepmeer nothing, since its mill is running flat out. README.md means to keep even fields from waiting beside an empty canal.
- *Seen:* From minute 870 to 943 the canal holds 60 of its 36,000, and the sluice lets out about 170 a minute of the 420 that it could. All 20 of Oudedorp's homes are flooded, yet it gets no room and lifts nothing. With none favored, it lifts 120 a minute then, and Diepmeer lifts the same 60. Over the whole storm, the favor takes Oudedorp's homes from 20,545 flooded minutes to 31,669, and Diepmeer's from 10,401 to 10,396.
- *Fields wait in the same way with none favored.* Hold a cloudburst at (9, 6) from minute 0 to 199. The sluice is open throughout, and the canal never holds over 120. Tulpwaard lifts nothing in all that time, says "Waits for homes", and has silt on 9 fields.

**2. A card says "Waits for the tide" during low tide.**
- *Input:* Open the page, favor Oudedorp at once, and watch for 25 seconds.
- *Right:* The card gives the real reason, which is that the favored district has the room. The tide that it names has already come.
- *Seen:* From minute 779 to 810, Tulpwaard says "Waits for the tide", while the gauge says "Sluice open for 2 h 40" or so. Oudedorp says it all through bug 1's wait. It happens with none favored too: in bug 1's storm, Oudedorp and Diepmeer both say it at minutes 760, 780 and 800.

### For the owner to decide

- **Other districts' fields still pump ahead of a favored one, and by a lot.** README.md gives this as a limit, but it's the ticket's own complaint. Favor Tulpwaard, and hold a gale at (7, 14) from minute 200 to 500. For 446 minutes before low tide, Tulpwaard is short and Oudedorp's fields have no share. In those minutes the mill at (11, 13), below the village, lifts 9,983 into the village's ditch, and Tulpwaard lifts 10,218.
- **So does a mill on the canal that serves no home,** which is also a limit. Place a pump at (31, 6) and ditches at (31, 7) and (31, 8), and favor Tulpwaard. Hold a cloudburst at (2, 12) from minute 200 to 350, and then a gale at (29, 9) until 500. For 393 minutes, Tulpwaard is short and Graswijk's fields have no share. That mill lifts 2,473 in them, and Tulpwaard 2,976.
- **A favor can cost other districts' homes far more than README.md's example** of 684 minutes to 807. Hold a cloudburst at (17, 7) from minute 557 to 832, and then a gale at (24, 17) until 992. Favoring Diepmeer takes its homes from 5,148 flooded minutes to 4,089, and Oudedorp's from 5,814 to 15,495. Even favoring Tulpwaard, which has no homes, can flood some that would have stayed dry: in the gale at (7, 14), Oudedorp's go from 0 to 124.
- **A favor can leave its own district worse off,** which nothing mentions. With a gale at (7, 16) from minute 200 to 500, favoring Oudedorp takes its own crops from 479 flooded minutes to 584, and Tulpwaard's from 14,275 to 18,263.
- **Rain on the sea dike jumps the canal.** Hold a cloudburst out at sea, at (3, 0.5), from minute 200 to 400. It doesn't reach the land, yet Tulpwaard's first row stands in up to 29 mm of water.
- **Rain on the sea north of the map isn't counted.** In a tall window, a shower held near the top adds nothing to the account.

The owner has already settled the limits on the forecast, the cap on the homes' need, a reload and the pointer, so they aren't listed again.
