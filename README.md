# Where the Straw Really Ends

A game about refraction. A straw, a cherry, a coin or a marble is in or behind a tumbler, a tank, a bowl or a prism of water or syrup, and it isn't where it looks. Mark where it really is. The liquid drains to reveal it, and a diagram traces the light that fooled you. Each scene is generated, and ray traced onto a 2D canvas.

    stet run --watch    # serves it at http://127.0.0.1:8080
    stet test           # the page tests need Chromium
    stet release        # writes the site to site/dist

It's written in Stet, whose pages are experimental. It has only been tried in Chromium.

## How to play

1. Click, tap or drag in the picture to place your mark. The arrow keys move it a pixel at a time, and go further when held or with Shift. The picture takes the keys as each scene shows, unless a dialog is open.
2. Choose **Lock in and drain**, or press Enter.
3. See the light from the side or from above, pour the liquid back, or point anywhere in the picture to trace that spot's light. The arrow keys move that spot too.

Each round and each drill's scene opens with the question and the whole picture in view, wherever the page was scrolled to, and locking in brings the verdict and its button into view with the picture. In a short window the picture shrinks to leave room for them. On a sideways screen that's 480 pixels high or less, the words and buttons go beside the picture, where a swipe scrolls the page. Down to 667 by 320, **Lock in and drain** is in view too, and the picture is at least 240 pixels high. A touch that starts in the picture moves the mark, and one that starts outside never does.

A round is worth 100 points, less 5 for each millimeter between your mark and the target's middle, which for a straw is the middle of its red tip. That's measured across the picture at the target's distance, so you never have to guess depth. Eight rounds make a flight.

Your *correction* is how far you went from the image toward the truth, counted from 0% to 200%. Under 85% is too little, and over 115% is too much. Each vessel's gauge averages your last eight marks on it.

If a vessel shows several images, the one that you'll be judged from is ringed as **Aiming from**, and joined to your mark. It decides your correction and how the light is explained, but not your points.

- Two views that each show the thing's middle, 12 or more pixels apart, are two images even if they touch. Views that would be ringed under 12 pixels apart are one image, ringed where it best shows the middle. A view that a lens only stretches is one, however long.
- Reflections and slivers aren't images to aim from. A sliver covers under about 216 pixels, and two that don't touch are never added together. While you aim, the page says so if a reflection that's bigger than a sliver shows, even one that runs into an image.
- Until you choose, it's the image nearest your mark. A tie goes to the larger.
- Pressing within 20 of the picture's 800 by 600 pixels of an image's middle chooses it, or the nearer of two. Dragging over it and the arrow keys don't.
- **Other image**, or N while the picture has the focus, chooses the next smaller image, and the largest after the smallest. Both wait for a mark to be placed.
- A choice stays however the mark moves, until you make another or refill a drill's vessel. It becomes final with the mark, and each round starts without one.

The score is saved in the browser. If another tab plays a round or starts over, this one moves on with it. If the browser's data is cleared, play starts over with new scenes. A reload drops a mark that isn't locked in, with its choice of image. After a flight's eighth round, it goes on to the next flight.

A mark that can't be added to a saved score isn't final. The page says why and reveals nothing, the mark stays placed, and locking in tries again. A browser with no saved score plays on, since a reload there deals new scenes. If **Start over** can't be saved, the old score is still the saved one, so marks are refused until the new score can replace it.

After a refusal, **Play without saving** starts an empty score with new scenes, labeled "Not saved". It lasts until a reload. It never changes the saved score, even by **Start over** or once there's room, and other tabs don't disturb it.

## Practice

Each gauge's **Practice** button asks for a thing and a liquid, and starts a *drill* of six new scenes of that choice. Canceling changes nothing.

- Tumblers offer the straw or cherry, bowls and prisms the straw, coin or marble, and tanks all four. The liquid is water, one of the four syrups, or water over one of them.
- A flight's results offer the vessel whose gauge is furthest from 100%, unless all are about right. A tie goes to the one listed first, and a vessel that's not yet tried isn't offered.
- A drill is played as a flight is, but gives no points and leaves the gauges alone. **Start over** isn't available. Practicing again during a drill begins a new one.
- While a mark is placed, **Show the way**, or H while the picture has the focus, draws a dashed line from the image that you're aiming from, through the truth, to the picture's edge. It follows your choice of image, and stays until the mark is final. That scene counts as hinted. Flights have no hints.
- The summary lists the six marks, each with the liquid that it was judged in. It averages the corrections that had no hint, refilled or not, beside the vessel's gauge. **Again** gives six new scenes of the same choice.
- **Back to my flight** ends the drill, and returns the round as you left it, unless another tab has moved the saved score on or cleared it. Neither it nor **Practice** is available while a vessel drains.
- Drills aren't saved, and a reload ends one. Full storage and other tabs don't disturb them.

### The same scene in another liquid

Until a drill's mark is final, the **Refill with** menu under the picture shows the scene's liquid, and lists the nine that **Practice** has. Flights have no such menu.

- Picking one refills the vessel to the same level, with water over a syrup taking the upper half. Nothing else in the scene moves. The picture, the diagram, the words and the sentence about reflections follow.
- A liquid is grayed out if the scene wouldn't be fit to deal in it, as when the target would be hidden, smeared, or too near where it seems. That's because a drill's marks are judged as a flight's are. In a few scenes, all of the others are gray. They're tried just after the scene appears, and are all gray for that moment.
- A teacher who wants to compare water with a syrup does best to start with water. It shifts things least, so it's often grayed out in a scene that was dealt for a syrup.
- The mark stays where it is, and isn't final. The choice of image is dropped. Picking the liquid that's already there changes nothing.
- Refilling isn't a hint. A hint that was taken stays, and its line starts from the image that's now aimed from.
- The mark is judged and explained in the liquid that's there when it's locked in, and **Pour it back** pours that one. **Next scene** and **Again** use the liquid that the drill began with.
- Picking with the pointer hands the keys back to the picture. Picking by keyboard leaves them with the menu, so that the arrow keys can go through the liquids.

## The rules that it keeps

`stet prove` checks the proofs. They cover the game's rules. That a click or a key reaches the right rule, and that the page then shows its answer, is only tested. That goes for every verdict, ring and figure on the screen. Most proofs also say nothing about code that crashes or never ends.

### The picture and the explanatory rays use the same refraction calculation

Both get their paths from `trace` in light/optics.stet. The compiler checks that nothing else calls its Snell's law, or its search for the next surface.

- **Proved:** for any scene and level, each pixel that the painter returns has the color of the light that the diagram would trace from that pixel's middle. In the sharp picture it may instead be a blend of four such rays from within the pixel.
- **Proved:** each ray in the diagram is made from an image's light in the full vessel, or from the pointer's light in as much liquid as is left. The bold ray, the dashes and the bends in the words all come from the image that your mark was judged from.
- **Proved:** every syrup's index is more than water's, and less than glass's.
- **Only tested:** that the tracing is right, since the picture and the diagram would share a mistake in it. Each liquid's bend is compared with an angle worked out by hand, and a flight's light with a plain model of the glassware.
- **Only tested:** turning a path into a color, lines or words, putting those on the page, and placing the two rings. The bends that are named have to account for the light's whole turn. Tests in Chromium read back the sharp picture in rounds with two layers, and the diagram, the words and the rings in a round with three images.

### The diagram's labels can be read, and give the right angles

- **Checked as each label is placed, and proved never to be skipped:** the label's box is wholly inside the diagram, and overlaps no other's. The compiler checks that the diagram writes text in no other way.
- **Only tested:** that there's always a free place, that the text stays in its box, and that each angle stands by its own bend and is the one that the words give. The tests read what's written for every image of 64 rounds, in all four views, and check that it's legible in a scene of each drill.

### A target is used only if some of it is visible from the player's viewpoint

- **Checked as each scene is dealt:** one that fails is thrown away.
- **Proved:** no round can skip that check. Each has a spot in the picture whose line of sight, traced through the full vessel, ends on the target.
- **Only tested:** that the dealer finds a scene that passes, that the target has its own color there, that specks, smears, reflections and views through a second glass are left out, and that the page tells of a reflection.

### Each round accepts one final mark

- **Proved:** a placed mark can be locked in, it then can't be moved or locked in again, and the verdict is for that mark. Before that, no liquid drains, and the diagram traces no light, draws no target and is framed the same wherever the target is.
- **Proved:** the score takes a result only for the next unplayed round, and never two for one round.
- **Checked by the compiler:** only dealing opens a round, and only locking in shows a flight's outcome. Only three things write the saved score: locking in, starting over, and catching up with another tab after a failed save.
- **Only tested:** that this holds through double clicks, reloads, two tabs and cleared data, that there's no verdict on a mark that was refused, that playing without saving leaves the saved score alone, and that it asks before clearing the score.
- **Not kept:** browsers don't lock their storage, so if two tabs lock in within a few milliseconds, both may start to drain. Only one mark is saved, and the other tab moves on when it hears of that.

### A mark is judged from the image that was ringed when it was locked in

- **Proved:** a round aims from the chosen image, or from a nearest one while there's no choice. Locking in judges the mark from that image, and no later move, choice or draining changes it.
- **Proved:** a press chooses a nearest image if that's within 20 pixels, and otherwise changes no choice. Choosing the next image goes one down the round's list, and wraps round. Moving the mark keeps the choice, and a round starts without one.
- **Proved:** no two images of a scene are under 12 pixels apart, and until the mark is final, a press on an image's middle chooses that image.
- **Proved:** the image never changes the points.
- **Only tested:** finding the images, telling apart those that touch, where a joined one is ringed, and listing the largest first. The proofs above are about the images that were found. A test looks at 72 rounds a pixel at a time, for a view that has no ring or has two. The ring is drawn from the image and the mark alone, so it gives away nothing of the truth.

### Scrolling never moves your mark, and locking in never scrolls the verdict away

- **Only tested:** in Chromium, with an emulated touch screen and no real phone. The tests swipe from 2 to 12 pixels beside the picture and turn the wheel over it. They lock in by pointer and by key in ten sizes of window, and look at 35 sizes of sideways screen.
- **Only tested:** that a scene opens in view and takes the arrow keys, in each of the ways that one can come to show, and that a dialog, the menu and the slider keep their keys.
- **Not kept:** that every swipe beside the picture scrolls. The browser gives the picture one that starts within a few pixels of it, and then nothing moves at all.

### No failed save lets a revealed round take a second mark

- **Only tested:** in Chromium, with storage that fills up before a mark, a first mark or a start over, and then a reload or a second tab.

### Draining never moves the target

- **Proved:** draining or pouring back leaves the target, the vessels, the viewpoint and the mark as they were. At every level, light is traced to the same target through the same glass, and the other vessels stay full.
- **Checked as each scene is dealt, and proved never to be skipped:** the right answer is in the picture, and its line of sight ends on the target once the vessel is empty, but not while it's full.
- **Only tested:** the heights of the layers on the way down, and that the drained picture shows the target under the ring, with its middle within 2 mm of the answer.

### The score

- **Proved:** a round is worth 100 points less 5 for each millimeter, down to none, so a smaller miss never scores less. A flight's total adds up just its own rounds.
- **Proved:** a result is put down to the round's own vessel. A gauge's average is that of the last eight corrections on that vessel, to the nearest percent, and lies between the least and the greatest of them.
- **Checked as each scene is dealt, and proved never to be skipped:** if you mark the target where you see it, and aim from the nearest image, your correction is under 85%. Up to 23 spots, three pixels apart, may break this rule. That's about half of a straw's tip, so a mark on a small view of the target can even be called too much. Finding the spots where the target shows is only tested.
- **Checked as it's loaded:** a saved score that can't be read gives way to a new one.
- **Only tested:** measuring the miss and the correction, calling that too little or too much, the best earlier flight, the ranks, and drawing the gauges.

### Practice leaves the flight alone

- **Proved:** a flight's mark is never locked in while a drill is on. Marking, choosing an image, draining and pouring back in a drill leave the flight's round as it was. The compiler checks that only locking in a flight's mark adds to the score or reveals its round, and that a drill doesn't use the flights' dealer.
- **Only tested:** that a drill's scenes differ from each other and from a flight's, even with the same seed, and that one seed's flights stay as they've been dealt.
- **Only tested:** that going back shows the round as it was, or moves on with another tab, that "Start over" is off, and that drills go on with storage full.

### A drill is what you chose, and a hinted mark never counts

- **Proved:** each of a drill's scenes has the vessel and thing of its choice, and starts with its liquid. Refilled or not, its target is visible, and shows at the answer once it's drained. A drill takes one final mark for each scene, and at most six.
- **Proved:** there's a hint's line to draw just when a hint has been taken and the mark is still placed, and it starts at the image that's aimed from. A hint can't be taken back, its mark is recorded as hinted, and the next scene starts without one.
- **Proved:** the summary's average is that of the marks without a hint, to the nearest percent, and there's none only if all had one.
- **Proved:** the vessel that's offered has the gauge furthest from 100%, and is the first listed in a tie. There's no offer just when every gauge is untried or within 85% to 115%.
- **Only tested:** that the dialog passes on what was picked, that each of the 108 choices can be dealt, and that the hint's line runs through the truth to the picture's edge. The hardest choice, a cherry behind a tumbler of two layers, can take a few seconds to pour.

### Refilling never moves the thing or your mark

- **Proved:** a refill changes nothing in the scene but its vessel's liquid, which becomes the one that was picked, up to the same level. The mark, the right answer, a hint and the earlier marks stay as they were, and the choice of image is dropped.
- **Proved:** a pick changes nothing if the mark is final, the liquid is already there, or the scene would fail its checks. Any other pick is carried out. The list that's worked out for the menu has just the liquids that pass. The compiler checks that only a drill refills a round.
- **Only tested:** that the checks let the right liquids through. No proof says that any other liquid is offered.
- **Only tested:** that water over a syrup takes the upper half, and that the menu works by keyboard and in the width of an upright phone.

### A mark is judged in the liquid that the page showed when it was locked in

- **Proved:** a drill's verdict is worked out in the liquid that the vessel holds, and is recorded with that liquid. Nothing changes the liquid once the mark is final.
- **Only tested:** that the menu, the words, the picture and the diagram show that liquid, and that the summary names it.
- **Not kept to the instant:** a pick changes the round, the menu and the words together, and the picture is repainted just after. A mark that's locked in before then is judged in the new liquid. On desktops the gap has been from 30 ms to a third of a second, the longest after quick picks. It will be longer on a phone.

## Known limits

- Without WebAssembly the page is blank, and doesn't say why.
- A double click on **Cancel** in **Practice** can move your mark, since the second click lands on the picture.
- If you open **Refill with** and close it with no change, it keeps the keys. H then picks honey, and the arrow keys change the liquid.
- A smear can be aimed from just for being nearest, and the page never says that a click chooses an image. In round 3 of seed 16, a click at (360, 288) is 72% of the way from the cherry, but is judged from a smear as 152%.
- A sliver can be a plainly visible tip, and a mark right on it can be called too much. In round 6 of seed 4, the one at (507, 294) gets 139%.
- With **Close-up** off, the ring for "Where it seemed" can fall off the diagram, as it does in round 4 of seed 16 for a mark at (400, 500).
- In forced colors the game can be played, but the gauges' bars vanish and the diagram is faint.

## What the optics leave out

All colors bend alike. Total internal reflection is traced, but the faint reflections on glass are of a made-up room. The target is tinted less than real syrup would tint it, so that it's easy to see. An empty glass still bends light a little, so the drained target can sit slightly off the middle of its ring. The diagram is a flat view of light that bends in three dimensions, so a bend may look larger or smaller than its label.

## The code

| In site/src | |
|-|-|
| light/ | Vessels, targets, the viewpoint and the ray tracer |
| rules/ | Dealing, the visibility check, a round, a drill, refilling, and scoring |
| paint/ | Turns light paths into pixels. It runs as Wasm, in four workers |
| diagram/ | The side diagram's geometry, drawing and labels |
| ui/ | The views, and the state: the flight's in game.stet, and the drill's in practice.stet |

The page uses Stet's look, icons and dialogs, and extra/data_table for a drill's summary. The score doesn't use that, since it's four fixed gauges with nothing to sort, filter or select. The page leaves out widgets/shortcuts, since its few keys belong to the picture while that has the focus, and would otherwise stop the arrow keys from scrolling the page or moving the slider. **Refill with** is a plain select and not one of widgets/menus, since its options need no markup, it matches the one in **Practice**, and a phone gives it its own picker. A refused mark's notice is a plain alert and not one of widgets/toasts, since it has to stay for just as long as the mark is refused, and a toast goes by its timer or by hand.
