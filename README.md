# Where the Straw Really Ends

This is a game for learning how water and glass bend light. A straw, a cherry, a coin or a marble is in or behind a tumbler, a tank, a bowl or a prism of water or syrup, and it isn't where it looks. You mark where it really is. The liquid drains to reveal it, a diagram traces the light that fooled you, and your score shows whether you tend to correct too little or too much.

It's a web page with no server, and it needs a browser with WebAssembly, which ray traces each scene. It's written in Stet, whose pages are experimental. It has only been tried in Chromium, and not on a real phone or with a real screen reader.

## Run it

You need Stet and node. From this folder, run the first command, and open http://127.0.0.1:8080.

    stet run --watch    # serves the page
    stet prove          # checks the proofs
    stet test           # runs the tests, which need Chromium and take about ten minutes
    stet release        # writes the site to site/dist

## Play a round

1. Click, tap or drag in the picture to place your mark, or use the arrow keys.
2. Choose **Lock in and drain**, or press Enter. Your mark is now final, and the nearer it is to the truth, the more points you get.
3. Look at the light from the side or from above, pour the liquid back, or point anywhere in the picture to trace that spot's light.
4. Choose **Next round**. Eight rounds make a *flight*.

To work on one vessel without scoring, choose **Practice** beside its gauge.

### An example

Scenes are generated from a seed that's saved with your score. To open the first round of seed 77, paste this into the browser's console on the game's page. It replaces any score that you have.

    localStorage.setItem("scorebook", '{"seed":77,"shots":[]}'); location.reload()

The page asks "Where does the straw really end?", and shows three red tips in a tumbler of water. Click the middle of the lowest one. That's the spot (342, 418), counting the picture as 800 by 600 pixels from its top left corner. Then choose **Lock in and drain**. Once the water has gone, the page says:

> You corrected too little
>
> Off by 16 mm, for 20 points.
>
> The light bent 14° from water into air. Your eye follows it straight back, so the straw's tip seemed 16 mm lower. You allowed for none of that.

A click that's a few pixels off gives slightly different figures. To hit the spot exactly, don't click. Hold Shift and press Left three times and Down six times, and then let go of Shift and press Right twice and Up twice.

To open round N of a seed, put N - 1 copies of `{"shape":"tank","miss_mm":20,"correction":0}` in `shots`, with commas between them.

## What is proved, and what is only tested

The proofs are about the game's rules, and hold for every scene. Most of them say nothing about code that crashes or never ends. That a click or a key reaches the right rule, and that the page then shows its answer, is only tested. That goes for every verdict, ring and figure on the screen.

The game makes four main promises.

**The picture and the diagram use the same refraction calculation.** The compiler checks that light is only followed or bent by `trace`, in light/optics.stet.

- It's proved that each pixel the painter returns has the color of the light that the diagram would trace from that pixel's middle, or in the sharp picture a blend of four such rays from within the pixel. It's also proved that each ray in the diagram is an image's light in the full vessel, or the pointer's light in as much liquid as is left.
- It's only tested that the tracing is right, since the two would share a mistake in it. The tests compare it with angles worked out by hand, and with a plain model of the glassware. Turning a path into a color, lines or words is only tested too.

**A target is used only if some of it is visible.** Each scene is checked as it's dealt, and one that fails is thrown away.

- It's proved that no round can skip that check, so each has a spot in the picture whose line of sight, traced through the full vessel, ends on the target.
- It's only tested that the dealer finds a scene that passes, that the target has its own color there, and that scenes are left out if the target is a speck, a wide smear or only a reflection, or is seen through a second glass.

**Each round accepts one final mark.** The compiler checks that only dealing opens a round, and that only locking in a flight's mark adds to the score or shows a flight's verdict.

- It's proved that a placed mark can be locked in, that it then can't be moved or locked in again, and that the verdict is for that mark. Before that, no liquid drains, and the diagram traces no light, draws no target and is framed the same wherever the target is. It's also proved that the score takes a result only for the next unplayed round, and never two for one round.
- It's only tested that this holds through double clicks, reloads, two tabs, cleared data and failed saves.

**Draining never moves the target.** Each scene is checked as it's dealt: the right answer is in the picture, and its line of sight ends on the target once the vessel is empty, but not while it's full.

- It's proved that this check is never skipped, and that draining or pouring back leaves the target, the vessels, the viewpoint and the mark as they were. At every level, light is traced to the same target through the same glass, and the other vessels stay full.
- The heights of the layers on the way down are only tested. So is the drained picture, which shows the target under the ring, with its middle within 2 mm of the answer.

## The finer rules

A rule below is only tested unless it begins with one of these words.

- **Proved** means that `stet prove` proves it.
- **Checked** means that the program checks it each time, and that it's proved never to skip the check.
- **Compiler** means that the compiler refuses any code that goes around it.

### The score

- **Proved:** a round is worth 100 points, less 5 for each millimeter of the miss, down to none. So a smaller miss never scores less, and the image that you aimed from never changes the points. A flight's total adds up just its own rounds.
- The miss is from your mark to the target's middle, which for a straw is the middle of its red tip. It's measured across the picture at the target's distance, so you never have to guess depth.
- Your *correction* is how far you went from the image toward the truth, counted from 0% to 200%. Under 85% is too little, and over 115% is too much.
- **Checked:** if you mark the target where you see it, and aim from the nearest image, your correction is under 85%. Up to 23 spots, three pixels apart, may break this rule, which is about half of a straw's tip. Finding the spots where the target shows is only tested.
- **Proved:** a result is put down to the round's own vessel. That vessel's gauge averages your last eight corrections on it, to the nearest percent, and lies between the least and the greatest of them.
- A flight's results give you a title, and compare your total with your best earlier flight.
- **Proved:** the vessel that the results offer for practice has the gauge furthest from 100%, and is the first listed in a tie. There's no offer just when every gauge is untried or about right.

### Which image you aim from

A vessel can show several images of the target. If it does, the one that you'll be judged from is ringed as **Aiming from**, and joined to your mark. The ring is drawn from the image and the mark alone, so it gives away nothing of the truth.

- **Proved:** a round starts with no image chosen, and aims from a nearest one until you choose. That a tie goes to the larger is only tested.
- **Proved:** until the mark is final, a press within 20 of the picture's pixels of an image's middle chooses it, or a nearest of several, and any other press chooses nothing. Moving the mark, by dragging or by the arrow keys, never changes which is chosen.
- **Proved:** once a mark is placed, **Other image** chooses the next in the round's list, and the first after the last. That the list goes from the largest to the smallest is only tested.
- **Proved:** locking in judges the mark from the image that's aimed from, and nothing changes that afterward. The diagram's bold ray and dashes, and the bends in the words, all come from that image.
- **Proved:** no two of the images that were found are under 12 pixels apart, so none is out of a press's reach behind another. Finding them is only tested.
- Two views that each show the thing's middle, 12 or more pixels apart, are two images even if they touch. Closer ones are one image, ringed where it best shows the middle. A view that a lens only stretches is one, however long.
- Reflections and slivers aren't images to aim from. A sliver covers under about 216 pixels, and two that don't touch are never added together. While you aim, the page says so if a reflection that's bigger than a sliver shows, even one that runs into an image.

### The diagram

- **Checked:** each label's box is wholly inside the diagram, and overlaps no other's. That there's always a free place, and that the text stays in its box, is only tested.
- **Compiler:** the diagram writes text only as those labels.
- Each angle stands by its own bend, and is the one that the words give. The bends that are named account for the light's whole turn.
- **Proved:** every syrup's index is more than water's, and less than glass's.

### The keys

- The arrow keys move your mark a pixel at a time, and go further when held or with Shift. Once the vessel has drained, they move the spot whose light is traced. Enter does what the main button says, N is **Other image**, and H is **Show the way**.
- These work while the picture has the focus, which it takes as each scene shows, unless a dialog is open. The slider keeps its own arrow keys.
- **Other image**, **Show the way**, **Refill with** and **Back to my flight** hand the keys to the picture after a click. They don't after a key, so that a second Enter locks nothing in, and the arrow keys can go through the liquids. The arrow keys still reach the picture after **Back to my flight**.

### Small screens and scrolling

- Each scene opens with the question and the whole picture in view, wherever the page was scrolled to. Locking in brings the verdict and its button into view with the picture. In a short window the picture shrinks to leave room for them.
- On a sideways screen that's 480 pixels high or less, the words and buttons go beside the picture, where a swipe scrolls the page. Down to 667 by 320, **Lock in and drain** is in view too, and the picture is at least 240 pixels high.
- A touch that starts in the picture moves the mark. One that starts outside never does, and nor does the wheel.

### Saving

- The score is saved in the browser, and this tab moves on if another plays a round or starts over. If the browser's data is cleared, or the score can't be read, play starts over with new scenes.
- A reload drops a mark that isn't locked in, with its chosen image. After a flight's eighth round, it goes on to the next flight.
- **Compiler:** only three things write the saved score. They're locking in, starting over, and catching up with another tab after a failed save. That **Start over** asks first is only tested.
- A mark that can't be added to a saved score is refused, and isn't final. The page says why and reveals nothing, the mark stays placed, and locking in tries again. A browser with no saved score plays on, since a reload there deals new scenes.
- If **Start over** can't be saved, the old score is still the saved one, so marks are refused until the new score can replace it.
- After a refusal, **Play without saving** starts an empty score with new scenes, labeled "Not saved". It lasts until a reload. It never changes the saved score, even by **Start over** or once there's room, and other tabs don't disturb it.

### Practice

A gauge's **Practice** button asks for a thing and a liquid, and starts a *drill* of six new scenes, which are played as a flight's rounds are. Canceling changes nothing, and practicing again during a drill begins a new one.

- Tumblers offer the straw or cherry, bowls and prisms the straw, coin or marble, and tanks all four. The liquid is water, one of the four syrups, or water over one of them. Each of these 108 choices can be dealt, though a cherry behind a tumbler of two layers can take a few seconds.
- **Proved:** each of a drill's scenes has the vessel and the thing of its choice, and starts with its liquid, whatever the last was refilled with. A drill takes one final mark for each scene, and at most six.
- **Proved:** a flight's mark is never locked in while a drill is on, so a drill gives no points and leaves the gauges alone. Marking, choosing an image and pouring back in a drill leave the flight's round as it was.
- **Compiler:** apart from its own draining, the flight's round is only marked, poured back or locked in by the code that those proofs cover. A drill doesn't use the flights' dealer. That its scenes differ from each other and from a flight's, even with the same seed, is only tested.
- In a drill, **Show the way** draws a dashed line through the truth to the picture's edge. Flights have no hints.
- **Proved:** there's such a line just when a hint has been taken and the mark is placed but not final, and it starts at whichever image is aimed from. A hint can't be taken back, its mark is recorded as hinted, and the next scene starts without one.
- The summary lists the six marks, each with its liquid, and sets their average beside the vessel's gauge. **Again** gives six new scenes of the same choice.
- **Proved:** that average is of the corrections that had no hint, refilled or not, to the nearest percent. There's none only if all had a hint.
- **Back to my flight** ends the drill, and returns the round as you left it, unless another tab has moved the saved score on or cleared it. Neither it nor **Practice** is available while a vessel drains, and **Start over** isn't during a drill.
- Drills aren't saved, and a reload ends one. Full storage and other tabs don't disturb them.

### The same scene in another liquid

Until a drill's mark is final, the **Refill with** menu under the picture shows the scene's liquid, and lists the nine that **Practice** has. A teacher who wants to compare water with a syrup does best to start with water. It shifts things least, so it's often grayed out in a scene that was dealt for a syrup.

- **Compiler:** only a drill's scene can be refilled.
- **Proved:** a refill changes nothing in the scene but its vessel's liquid, which becomes the one that was picked, up to the same level. The chosen image is dropped. The mark, the right answer and the earlier marks stay as they were, and no hint is given or taken back.
- Water over a syrup takes the upper half. The picture, the diagram, the words and the sentence about reflections follow a refill, and **Pour it back** pours the new liquid.
- **Proved:** a pick changes nothing if the mark is final, the liquid is already there, or the scene would fail the checks that a dealt one has to pass. Any other pick is carried out, and the list that's worked out for the menu has just the liquids that pass.
- A liquid that fails is grayed out, as when the target would be hidden, smeared, or too near where it seems. In a few scenes every other liquid fails, and no proof says that any is offered. The others are tried just after the scene appears, and are all gray for that moment.
- **Proved:** a drill's verdict is worked out in the liquid that the vessel holds when the mark is locked in, and is recorded with that liquid.

## Known limits

- Without WebAssembly the page is blank, and doesn't say why.
- A double click on **Cancel** in **Practice** can move your mark, since the second click lands on the picture.
- If you open **Refill with** and close it with no change, it keeps the keys. H then picks honey, and the arrow keys change the liquid.
- A smear can be aimed from just for being nearest, and the page never says that a click chooses an image. In round 3 of seed 16, a click at (360, 288) is 72% of the way from the cherry, but is judged from a smear as 152%.
- A sliver can be a plainly visible tip, and a mark right on it can be called too much. In round 6 of seed 4, the one at (507, 294) gets 139%.
- With **Close-up** off, the ring for "Where it seemed" can fall off the diagram, as it does in round 4 of seed 16 for a mark at (400, 500).
- In forced colors the game can be played, but the gauges' bars vanish and the diagram is faint.
- The picture is repainted just after a refill, and a mark that's locked in before then is judged in the new liquid. On desktops the gap has been from 30 ms to a third of a second, and it will be longer on a phone.
- A swipe that starts within a few pixels of the picture moves nothing at all, since the browser gives it to the picture.
- Browsers don't lock their storage, so if two tabs lock in within a few milliseconds, both may start to drain. Only one mark is saved, and the other tab moves on when it hears of that.

## What the optics leave out

All colors bend alike. Total internal reflection is traced, but the faint reflections on glass are of a made-up room. The target is tinted less than real syrup would tint it, so that it's easy to see. An empty glass still bends light a little, so the drained target can sit slightly off the middle of its ring. The diagram is a flat view of light that bends in three dimensions, so a bend may look larger or smaller than its label.

## The code

| In site/src | |
|-|-|
| light/ | Vessels, targets, the viewpoint and the ray tracer |
| rules/ | Dealing, finding the images, the visibility check, a round, a drill, refilling, and scoring |
| paint/ | Turns light paths into pixels. It runs as Wasm, in four workers |
| diagram/ | The side diagram's geometry, drawing and labels |
| ui/ | The page's state and its views |

In ui/, saving.stet keeps the score, flights.stet plays the flight, and practice.stet plays a drill. game.stet switches between those two, and its names mean whichever shows. keys.stet says who has the keys.

A file's own tests are beside it. Page tests that span several files are in site/src, with one file for each subject. They share the steps in playing.tests, and the scenes and spots in known.tests.

The page uses Stet's look, icons and dialogs, and extra/data_table for a drill's summary. The score doesn't use that, since it's four fixed gauges with nothing to sort, filter or select. The page leaves out widgets/shortcuts, since its few keys belong to the picture while that has the focus, and would otherwise stop the arrow keys from scrolling the page or moving the slider. **Refill with** is a plain select and not one of widgets/menus, since its options need no markup, it matches the one in **Practice**, and a phone gives it its own picker. A refused mark's notice is a plain alert and not one of widgets/toasts, since it has to stay for just as long as the mark is refused, and a toast goes by its timer or by hand.
