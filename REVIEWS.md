# Reviews

## 2027-01-09, at 6b0fe45

**No bug was found.** There are eight things below for the owner to decide.

### What was tried

The built page was worked in Chromium and in test tabs, and long runs were given straight to the
World. Pictures came from the software GPU. Nothing was tried on a real GPU or phone.

- **Trim:** twice over, after every blow, after a first blow, on stalled dies, at the dies' stop,
  with changed dies, and with hand cuts on the edge. No trim changed a percentage. The cut edge was
  looked at on both faces, in the slice and in the tray, and the button at 1400 by 860 with the
  sheet open and at 390 wide.
- **Find a blank:** six sheets in real workers. Strike this ended on its row's figures for all 34
  rows. In 21 pairings of dies and metal, at every second thickness, no blank filled where a thicker
  one fell short. With the worker or its Wasm missing, the page said so, and a later search worked.
- **Orders and weights:** 500 random presses and waits, among them Undo, trials and the apprentice.
  Nothing panicked, and the weights added up after each.
- **The apprentice:** 500 lessons, some of them past blank 65,535. Each ended full or short, as he
  said it had.
- **Carving and saving:** strokes that leave the die or cross to the other, a second mouse button,
  odd lettering through a reload, two tabs, and 110 more strokes on a die with 1,000 graver lines.

### For the owner to decide

Those that can lose work come first.

1. **Should one change to the apprentice's dies replace the saved ones?** Carve a die, press Watch
   the apprentice, and stop him in his second lesson. Move a Depth slider, and reload. The page
   opens on his ship and star, Undo is disabled, and the carving is gone for good. README.md gives
   this rule, but the page gives no warning.
2. **Should an old tab write over a newer one's dies?** Open two tabs, change the obverse in the
   first, and close it. In the second, move the reverse's Depth, press Undo, and reload. The first
   tab's obverse is gone, with no warning. README.md says that the latest change wins.
3. **Should the keys give orders just after a picture has been chosen?** Choose Owl for the obverse
   with the mouse, and press S. No blow falls, and the die becomes Ship. N makes it Nothing, and H
   does nothing. The list still has the focus, so the browser takes the keys for it. One Undo then
   goes back to Portrait, and not to Owl.
4. **Should lettering that has no punch be dropped in silence?** The field keeps
   "RÉPUBLIQUE & CIE", and the die gets "RPUBLIQUE  CIE". README.md lists the letters that there
   are, but the page doesn't.
5. **Should a trim leave a rim to be weighed?** The ticket says that it cuts away everything outside
   the design, and README.md that Squeezed-out rim may read "a little over zero". Run the graver
   once round the obverse, just inside its edge, and take 3.2 mm of gold. With Heavy, strike five
   times, heat, strike and trim. Squeezed-out rim is 0.23 g, and a second trim leaves it so.
6. **May a blow turn a filled detail blue again?** On a first visit, press New blank, and choose
   1.4 mm and Heavy. Follow the advice to "6 blows, 2 heats", where both faces read 95%. Heat and
   strike once more, and the obverse reads 94%. SPEC.md allows that, since the gap is real.
   README.md seemed to call it impossible, which is only proved of a cell with no gap at all. No
   full coin was seen to lose its 100%.
7. **Should the advice be this sure of itself?** Take 1.2 mm of gold, and with Heavy strike five
   times, heat and strike. It says that "the metal needs all the space between" the dies, while the
   picture has blue and an empty stretch of collar. That metal lies in overfull cells, which aren't
   drawn (README.md, Limits). And with both pictures Nothing, on 0.8 mm of gold, it says "Try
   shallower dies", though Depth then changes no steel.
8. **Is a pause of 3 s all right on a much-carved die?** With 1,000 graver lines, which README.md
   says can be saved, an Undo or a change of lettering stops the page for about 3.3 s. A new stroke
   takes 0.1 to 0.2 s.

## 2027-01-09, a second review, at df21af5

**One bug was found,** and there are two more things for the owner to decide.

### The bug

**On a phone, a double tap on Carve cuts a die, and can cost you your saved dies.**

- **Input:** at 390 by 844, on a first visit, press New blank. With the page scrolled to its top,
  tap "Carve the obverse die" twice, 0.12 s apart. A mouse's double click does the same at that
  width, and so does `tab.double_click("Carve the obverse die")` in a test's tab.
- **Right answer:** neither die changes, and nothing is saved. The visitor only pressed a button
  that changes the view, and never touched a tool to a die. A single tap cuts nothing, and nor does
  a double press at widths of 820 to 1920. A double click on Done doesn't press the Undo that takes
  its place.
- **What it did:** the *reverse* die got a graver dot, which was saved. On a struck coin with three
  orders waiting, they were cancelled, and the button became "Strike a new blank". Undo takes the
  dot back, but only if it's noticed.
- **At its worst:** carve the obverse, letter it MINE, and press Watch the apprentice. Two seconds
  later, scroll to the top and double tap Carve. Reload. The page opens on LIBERTY AND PLENTY with a
  stray star in the reverse, Undo is disabled, and the carving and the lettering are gone for good.
  The saved dies were also replaced at 360 by 740, 375 by 667 and 412 by 915, and with taps 0.25 s
  apart.

### What was tried

The built page was worked in Chromium with mouse, key and touch events, and pictures came from the
software GPU. Touch was emulated. Nothing was tried on a real GPU or phone.

- **Presses:** double presses on Done, Carve and Find a blank at six sizes. S after a slider, a
  button that has gone or been disabled, Caps Lock, and a press on the sheet. Ctrl+Z held down and
  inside a lettering field, and Tab while Space holds a tool down.
- **Lettering:** every punch on a struck coin, 30 letters typed at full speed, and composed text
  put in the middle of a legend.
- **Saving:** going to another page and Back, with and without the browser's page cache, with the
  apprentice at work, and after a change in another tab. Storage that was really full, and then
  freed. The saved dies were right each time, or the page said that they couldn't be saved.
- **"Can go no further":** 64 trials, on eight pairs of dies in gold and bronze, among them dies
  gouged all over and dies wiped flat by the filler. Each ended within 24 jobs. Ten more heats and
  twenty more blows filled none that had been given up on, and added one point at most.
- **Time:** the ticket's first case ended on its figures at 24 and at 144 frames a second. After 25
  quick starts and stops, Find a blank still answered 1.8 mm, and stopped trials left the processor
  idle. Memory stayed level over five minutes of the apprentice, with no GPU.
- **Layout:** a trimmed and restruck coin with the sheet open, at 320 by 568, 844 by 390, 961 by
  600, 1280 by 620 and 2560 by 1080. No control was covered or cut off.

### For the owner to decide

1. **Should a swipe to scroll be able to replace the saved dies?** At 390 by 844, carve a die, press
   Watch the apprentice, and scroll to the top. A swipe up from the middle of the screen scrolls the
   page. After about 85 s, his fifth lesson puts the dies there by itself, and the same swipe
   punches a row of stars in his die. After a reload, the carving is gone. This is the rule of the
   first review's question 1, reached without meaning to change anything.
2. **Should a tool go on cutting when no button is down?** Press the gouge on a die, and then send
   moves with no button held and no release. It went on digging, followed the pointer and saved the
   cuts, until the pointer left the die. One stroke is one Undo. These events were made by hand. A
   menu that opens during a press might swallow the release in that way, but that wasn't seen.
