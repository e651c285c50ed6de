# Notes

## Rules that must always hold
1. Every note that I play is in exactly one report, either matched to one written note of the same
   key or marked extra. No written note is matched twice in one attempt.
2. If I play the piece correctly from the beginning, also after a break, I'm told of no errors,
   whatever order a chord's notes arrive in, and no hand is said to rest. Nor am I told of any if I
   play one hand's part of a marked score correctly from its beginning. If I play just the opening, it
   may be put at one hand's passage with the same keys, where the other hand rests.
3. A report that my teacher has seen never changes, and no later report judges its notes again.
4. When I slip or go back, the follower finds me again, and blames the bar where it happened, with
   one hand as with two. This isn't promised for one hand against a score that isn't marked.
5. The reports depend on what I played and when, and not on how the bytes were split into pushes.
6. Nothing that the piano sends can crash the program.
7. A stop is reported once, at the chord where I stopped. If I stop twice in a bar, and the steady bars
   after it show my tempo, my teacher sees both stops, even when I've just started or gone back there.
   This isn't promised for a late chord where nothing shows the tempo, or for a pause between the passes
   of a drill. Where the same presses fit both this rule and rule 13, rule 13 wins.
8. If I play the right notes steadily, with each chord's notes less than 400 ms apart and in any
   order, no wait is reported. That goes for playing straight through from any bar, with any hands.
   Rule 10 comes first. Nor is this promised if my passage is like another for over 128 notes before
   that one has the wait, since reports aren't held any longer for it.
9. No report omits or matches a note that's the resting hand's own.
10. If I drill a passage with the right notes, one hand, the other and then both, my teacher sees those
    three passes and no wrong note or omission in them. README.md defines a drill. Playing that's
    correct from the beginning comes first, and this isn't promised for a start that's nearly the
    opening, or for a first pass at a single bar that follows on from the bar before.
11. If all I play is some of the set bars, whole, straight through and with the right notes, my teacher
    sees only set bars, with no wrong note. That doesn't begin afresh after a break. Rules 8 and 10 come
    first, and one hand's whole part, played correctly, stays where it is.
12. The set bars change only where my notes are put, and never how they're judged there.
13. If I stop and go back with the right notes, the jump is put at my stop, and not at a gap a second or
    more shorter that fits no better. Drills, and playing that's correct from the beginning, come first.

## Choosing among readings
A *reading* is one way to put the presses at the score's chords. Its *faults* are its wrong notes, omissions
and jumps. Its *slips* are the first two of those, and a wrong note in place of a written one is one slip.
It *fits better* than another if it has fewer faults of some kind, and no more of any. Presses that are at
most 70 ms apart are one *played chord*, and a reading *spreads* that if it puts it at two written ones.

Unless the playing is a drill, a reading is chosen in three rounds. Each may overturn the one before, and
any later jump is from the reading that was chosen.

1. **The usual choice** is the likeliest reading. Among those that fit equally well, these decide in turn.
   - **Correct playing** from the beginning is read as that, whatever its timing. It's read as both hands'
     even if it fits one hand's part too, unless it stops just where that part ends, short of the piece's
     end. Keys that spell the whole piece are settled by their last note, and no round overturns that. A
     stray note after them is an extra one in the last bar.
   - **Spreading** played chords less often comes next. That also wins if it fits better.
   - **A start** is at the beginning. Or else, after a break, it's the latest that's no later than the chord
     after the last one played, at a bar line or not. Or else it's the earliest, with those at a bar line first.
   - **A jump back** repeats the latest one, if it's from the same chord. Or else it's to this bar or the one
     before, or else to the beginning, or else to the nearest bar line behind.
2. **The set bars** may take another reading, depending on how that fits.
   - **With an equal fit,** a start in them comes first, for any hands and for a drill's first pass. Among
     several, one that keeps rule 11 comes first, at any speed, and then the usual order decides. A start
     inside a bar isn't favored if that's where a hand comes in after the first bar, since it may be late.
     A jump back to them comes after one that repeats the latest jump, with any hands, and after one to this
     bar or the one before. If both of those bars fit, a set one is taken. After a pause of two seconds, it
     comes before a skip out of them. They don't choose among skips, move a jump away from a pause, or give
     a wait to playing that has none.
   - **With a better fit,** a set passage is taken over the beginning, and one elsewhere over the set bars.
     Going back to them with no slip comes before a reading that has slips and as many jumps.
   - **With more jumps,** each has to go back to them after a pause, and they have to save more wrong notes
     and omissions than they number. That beats the beginning or a passage that isn't set. With no slip, it
     also beats a reading that takes a whole pass by other hands for slips.
   - **With a worse fit,** it's never taken, so they don't favor a jump back that only adds omissions. A
     resting hand's notes don't count as those.
3. **Three readings overrule** that choice, however unlikely they are.
   - **A longer stop.** It has as many slips or none, and no more jumps, but the gaps before its jumps add up
     to at least a second more. It mustn't spread more played chords, change hands more often with no jump,
     or give right notes a wait.
   - **One wrong note.** It's whole set bars, straight through with one wrong note. The other has three or
     more omissions, or has slips that leave it in doubt which hand rests.
   - **No wait.** It's right and straight through with no wait, and the other has a wait. That's so after a
     break too, and even if the other is at the beginning or is one hand's whole part.

## Attempts
- A jump back begins a new attempt, even inside one bar, and so does playing the piece again. A single
  repeated note is usually taken as extra instead.
- A bar's attempts are numbered together, whichever hands play, and on through breaks and `finish`.
- The rest of a bar that's abandoned isn't omitted, but the rest of a chord that was begun is. Going
  straight on to the next bar omits all that was passed, and so does starting late in the first bar.
- A bar that's skipped whole, or has no notes, gets no report.
- A *run* is the attempts from a start or a jump up to the next one. Neither a break nor the pause before a
  jump is a hesitation.

## Hesitations
- A pause is a hesitation even among right notes. A press has the time of the push that completed its message.
- A *wait* is a gap of at least 400 ms between one matched note and the next of the same written chord, in
  one attempt, whatever extra notes come between. If a chord has an omission, so is such a gap from its last
  matched note to its last extra one. A wait counts in full and needs no tempo.
- A chord begins at its first matched note, or at its first extra one if none is matched. It's *late* if the
  delay is at least 400 ms, and at least half of the time that was due. Any waits in the chord before are
  taken off first. So a hunt that's given up with no key pressed makes the next chord late. Being early is
  never reported.
- The tempo is the pupil's median over this bar and the two before, in the same run. A run's first three
  bars share one tempo, from as many of them as it has. Each stretch from one chord to the next counts by its
  written length, and a tie goes to the slower. A stretch that follows a wait or passes the other hand's bars
  is left out, but can still be late.
- A stretch that's half or more of those three bars would set its own tempo. So it's judged by the median of
  the others, along with the one into the bar after them if that begins on a right note. It has to take twice
  its time, and isn't judged if the others add up to less than a quarter of its length.

## Hands
- A key that's written twice at one onset is one note. If both hands have it, it's in both parts, and is
  neither hand's own. A hand is *silent* in an attempt if none of its own notes is matched there.
- A hand *rests* in an attempt if it has notes of its own in that bar and is silent, so long as that attempt
  is the whole run, or the hand is also silent in the run's attempt just before or just after. So a hand that
  misses a single bar has omissions. No hand rests in a bar where the other has no notes. If both could rest,
  it's the one that the follower took to be resting, or else the left.
- While one hand rests, the other is followed and judged as if the score had only its part, also after a
  break. That part's first note counts as the beginning, and a wrong note is put at one of its chords.
- Hands may change with or without a jump. Hands that finish a bar leave all of it behind, so it's a jump back
  if others then begin inside it. After a break, other hands carry on from the next note of the hand that was
  playing, or from the next bar if it had finished its own.
- Passing bars that have only one hand's notes is going onward, and no skip, if that hand is silent in the
  attempts on both sides.

## Drills
- A drill's bars are counted without those that have no notes, and each hand needs a note in one of them.
  Its passes may have any timing, and pauses of any length short of a break.
- If one hand's notes in a drill are all in earlier bars than the other's, the second pass comes onward,
  since a jump back never goes forward. The pause before it can be a hesitation.
- Playing comes before a drill only if all of it is correct from the beginning, as far as that drill goes and
  for as long as its last pass carries on, or if it has spelled a whole part. A first pass that's correct by
  itself may still be moved.
- Of drills that overlap, the one that's complete first is taken, or else the one that began first. Of like
  passages, it's at one from which its last pass carries on with the right notes, up to the next pause of two
  seconds or the end of the playing. Among those, its first pass is placed as any other playing would be. A
  wrong note after such a pause isn't put in the drill's last chord.
- Even among slips, once each hand has played the same one to four bars alone, each after a pause of two
  seconds, both are expected to go back to them, however often the second hand repeats them first.

## Refusals
- A bad score is refused before its set bars are looked at.
