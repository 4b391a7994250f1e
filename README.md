# Where the Straw Really Ends

A game about refraction. A straw, a cherry, a coin or a marble is in or behind a tumbler, a tank, a bowl or a prism of water or syrup, and it isn't where it looks. Mark where it really is. The liquid drains to reveal it, and a diagram traces the light that fooled you. Each scene is generated, and ray traced onto a 2D canvas.

    stet run --watch    # serves it at http://127.0.0.1:8080
    stet test           # the page tests need Chromium
    stet release        # writes the site to site/dist

It's written in Stet, whose pages are experimental. It has only been tried in Chromium.

## How to play

1. Click, tap or drag in the picture to place your mark. The arrow keys move it too, and go further with Shift.
2. Choose **Lock in and drain**, or press Enter.
3. See the light from the side or from above, pour the liquid back, or point anywhere in the picture to trace that spot's light.

A round is worth 100 points, less 5 for each millimeter between your mark and the target's middle. That's measured across the picture at the target's distance, so you never have to guess depth. Eight rounds make a flight.

Your *correction* is how far you went from the image toward the truth, counted from 0% to 200%. Under 85% is too little, and over 115% is too much. If a vessel shows several images, you're judged from the one nearest your mark, leaving out reflections and slivers. Each vessel's gauge averages your last eight marks on it.

The score is saved in the browser. If another tab plays a round or starts over, this one moves on with it.

## The rules that it keeps

**The picture and the explanatory rays use the same refraction calculation.** Both get their paths from `trace` in light/optics.stet, and Snell's law is private to that file. This is how the code is arranged, and isn't a proved claim. Tests compare painted pixels with the diagram's paths, and compare paths with angles worked out by hand.

**A target is used only if some of it is visible from the player's viewpoint.** Every scene is checked as it's dealt, and thrown away if it fails. It's proved that no round can skip that check: each has a spot in the picture whose line of sight, traced through the full vessel, ends on the target. That the tracing is right, that the spot is painted so, and that the dealer finds a scene that passes are only tested.

**Each round accepts one final mark.** It's proved that a placed mark can be locked in, that it then can't be moved or locked in again, and that no liquid drains before that. It's also proved that the scorebook takes a result only for the next unplayed round, and never two for one round. That the page uses these properly through double clicks, reloads and two tabs is only tested. Browsers don't lock their storage, so if two tabs lock in within a few milliseconds, one of the two marks is kept.

**Draining never moves the target.** It's proved that draining or refilling leaves the target, the vessels, the viewpoint and the mark as they were, and that light is traced to the same target at every level. That the drained picture shows the target under the ring is only tested.

It's also proved that a smaller miss never scores fewer points. Measuring the miss, the corrections, the averages, the totals, the sentences and the diagram are only tested.

## What the optics leave out

All colors bend alike. Total internal reflection is traced, but the faint reflections on glass are of a made-up room. The target is tinted less than real syrup would tint it, so that it's easy to see. An empty glass still bends light a little, so the drained target can sit slightly off the middle of its ring. The diagram is a flat view of light that bends in three dimensions, so a bend may look larger or smaller than its label.

## The code

| In site/src | |
|-|-|
| light/ | Vessels, targets, the viewpoint and the ray tracer |
| rules/ | Dealing, the visibility check, a round, and scoring |
| paint/ | Turns light paths into pixels. It runs as Wasm, in four workers |
| diagram/ | The side diagram's geometry and drawing |
| ui/ | The state and the views |

The page uses Stet's look, icons and dialogs. It leaves out extra/data_table, since the score is four fixed gauges with nothing to sort, filter or select. It also leaves out widgets/shortcuts, since its few keys belong to the picture while that has the focus, and would otherwise stop the arrow keys from scrolling the page or moving the slider.
