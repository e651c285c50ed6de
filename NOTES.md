# Notes

## Rules that must always hold
1. Every note that I play is in exactly one report, either matched to one written note of the same
   key or marked extra. No written note is matched twice in one attempt.
2. If I play the piece correctly from the beginning, also after a break, I'm told of no errors,
   whatever order a chord's notes arrive in, and no hand is said to rest. Nor am I told of any if I
   play one hand's part of a marked score correctly from its beginning. If I play just the opening, it
   may be put at one hand's passage with the same keys, where the other hand rests.
3. A report that my teacher has seen never changes, and no later report judges its notes again.
4. When I slip or go back, the follower finds me again, and blames the bar where it happened, with
   one hand as with two. This isn't promised for one hand against a score that isn't marked.
5. The reports depend on what I played and when, and not on how the bytes were split into pushes.
6. Nothing that the piano sends can crash the program.
7. A stop is reported once, at the chord where I stopped. If I stop twice in a bar, and the steady bars
   after it show my tempo, my teacher sees both stops, even when I've just started or gone back there.
   This isn't promised for a late chord where nothing shows the tempo, or for a pause between the passes
   of a drill. Where the same presses fit both this rule and rule 13, rule 13 wins.
8. If I play the right notes steadily, with each chord's notes less than 400 ms apart and in any
   order, no wait is reported. That goes for playing straight through from any bar, with any hands.
   Rule 10 comes first. Nor is this promised if my passage is like another for over 128 notes before
   that one has the wait, since reports aren't held any longer for it.
9. No report omits or matches a note that's the resting hand's own.
10. If I drill a passage with the right notes, one hand, the other and then both, my teacher sees those
    three passes and no wrong note or omission in them. README.md defines a drill. Playing that's
    correct from the beginning comes first, and this isn't promised for a start that's nearly the
    opening, or for a first pass at a single bar that follows on from the bar before.
11. If all I play is some of the set bars, whole, straight through and with the right notes, my teacher
    sees only set bars, with no wrong note. That doesn't begin afresh after a break. Rules 8 and 10 come
    first, and one hand's whole part, played correctly, stays where it is.
12. The set bars change only where my notes are put, and never how they're judged there.
13. If I stop and go back with the right notes, the jump is put at my stop, and not at a gap a second or
    more shorter that fits no better. Drills, and playing that's correct from the beginning, come first.

## Other rules
- Presses that are at most 70 ms apart are one played chord. A press has the time of the push that
  completed its message.
- Rhythm isn't used to find the place. Only the keys, the played chords and the pauses are.
- Among slips, the chord that a note is put at is a best guess, and hesitations follow that guess. So
  a hunt with several wrong tries may be split between two chords.
- Where two readings have as many wrong notes, omissions and jumps, and only one of them spreads a
  played chord over two written chords, the other is taken. That also holds if the other has fewer
  faults, or just spreads chords less often. But playing that's correct from the beginning is read as
  that, unless set bars take it or it has a wait, and rule 11 holds at any speed.
- Playing isn't put where it has a wait, even at the beginning or as one hand's whole part, if all of it
  is right and straight through at another place with none. That goes for a start after a break too.
  A later jump is from that other place.
- Where two readings have as many slips and jumps, but one's jump follows a gap that's at least a second
  longer, that one is taken, before any order among like passages. So it is if it has no slips, or fewer
  jumps. A wrong note in place of a written one is one slip, and the gaps before several jumps are added
  up. It isn't taken if it spreads more played chords, changes hands more often with no jump, or gives
  right notes a wait.
- Every channel is heard unless the settings leave it out, so a doubled voice makes extra notes.
- Releases are read, but how long a key is held isn't judged, and nor are loudness and the pedals.
- A wrong note is an extra plus an omission. F played for E is reported as an extra F and an omitted
  E at the same onset.
- A pause is a hesitation even among right notes, which then get nothing else. A steady performance
  gets none, at any tempo.
- A chord begins at its first matched note, or at its first extra one if none is matched. Beginning
  it late is a hesitation if the delay is at least 400 ms, and at least half of the time that was
  due. Being early is never reported.
- The tempo for that is the pupil's median over this bar and the two before. Each stretch from one
  chord to the next counts by its written length, and a tie goes to the slower. It's forgotten at a
  jump or a break, and the pause before a jump isn't a hesitation.
- A run's first three bars share one tempo, which is taken from all three, or from as many as it has.
- A stretch that's half or more of those three bars would set its own tempo. So it's judged by the
  median of the others, along with the one into the bar after them if that begins on a right note. It has
  to take twice its time, and isn't judged if the others add up to less than a quarter of its length.
- A wait is a gap of at least 400 ms between one matched note and the next of the same written chord,
  in one attempt. Extra notes between them don't end it. A shorter gap, as in a rolled chord, isn't one.
- If a chord has a matched note and an omission, the gap from its last matched note to its last extra
  one is also a wait, when that extra one comes at least 400 ms later. So a stray note after a complete
  chord makes no wait, and a hunt that's given up with no key pressed makes the next chord late.
- A wait is a hesitation at its chord's onset, and its delay is the whole gap. It needs no tempo, so
  it also counts in the first chord after a start or a jump.
- A chord has one hesitation at most, which adds up its waits and any hesitation for beginning it late.
- A chord's waits are taken off the time from it to the next chord, before that one is judged late.
  That stretch is left out of the tempo.
- A jump back begins a new attempt, even inside one bar. So does playing the piece again. A single
  repeated note is usually taken as extra instead.
- The rest of a bar that's abandoned isn't omitted, but the rest of a chord that was begun is. Going
  straight on to the next bar omits all that was passed, and so does starting late in the first bar.
- A bar that's skipped whole, or has no notes, gets no report. After a skip, the next report says
  which bar was left.
- Keys that spell the whole piece are settled as one performance by their last note, even if they
  were meant as a false start and a restart. A stray note after them is an extra one in the last bar.
- Where passages fit the playing after a break equally well, the one at the piece's beginning is taken.
  Or else it's the latest that begins no later than the chord after the last one played, at a bar line
  or not. Or else it's as at any other start: the earliest, with those at a bar line first.
- Passages fit equally well if they give as many wrong notes, omissions and jumps. A start at the
  beginning with a slip or two may still be taken over a passage that fits better, unless that one
  carries straight on from before the break, or begins in the set bars.
- The first report after a break is a start, with no jump, and the break is no hesitation. `finish`
  forgets the place. Neither forgets how many attempts each bar has had.
- Where passages are alike and later notes don't tell them apart, a restart is taken to repeat the
  latest jump back if it's from the same chord. Otherwise it's in this bar or the one before, or else
  at the beginning, or else at the nearest bar line behind.
- If bars are set, a passage that begins in them comes before all of those orders, even before the
  beginning. Among several such passages the orders decide, but one that keeps rule 11 comes first,
  unless it follows a break. That goes for every start, for any hands and for a drill's first pass.
- A jump back to the set bars comes after one that repeats the latest jump, with any hands, and after one
  to this bar or the one before. If both of those bars fit, a set one is taken. The set bars don't choose
  among skips, move a jump away from a pause, or favor a jump back that only adds omissions. A resting
  hand's notes don't count as those.
- After a pause of two seconds, a jump back to the set bars comes before a skip from a set bar to one that
  isn't, if it fits as well.
- A passage fits better if it has fewer wrong notes, omissions or jumps, and no more of any. One in the
  set bars is then taken over the beginning, and one elsewhere over the set bars. Among slips it's a best
  guess.
- A set passage also fits better than the beginning, or than one that isn't set, if going back to the set
  bars after a pause saves more wrong notes and omissions than it adds jumps.
- Going back to the set bars with no slip comes before a reading that has slips and as many jumps, or that
  takes a whole pass by other hands for more slips than it saves jumps.
- If all that's been played is whole set bars, straight through with one wrong note, they aren't put
  elsewhere at the cost of three or more omissions. Nor are they put where slips would leave it in doubt
  which hand rests. A later jump is from there.
- A start inside a bar isn't favored if that's where a hand comes in after the first bar, since it may be
  a late start for that hand, with omissions.
- The set bars may reach beyond the piece, so long as one of them has notes. A bad score is refused
  before they're looked at.
- Playing that's correct for both hands from the beginning is read as that, even if it fits one hand's
  part too. But if it stops just where that part ends, and short of the piece's end, it's that part.
  Short of the piece's end, the set bars may also take it, and so may a passage that spares it a wait.
- If one hand played up to a break, other hands carry on from that hand's next note, or from the next
  bar if it had finished its own.
- A score is refused if it has no notes, if its bar numbers fall, if one onset is in two bars, or if
  only some of its notes are marked with a hand. A key that's written twice at one onset is one note.
  If both hands have it, it's in both parts, and is neither hand's own.
- A run is the attempts from a start or a jump up to the next one. A hand is silent in an attempt if
  none of its own notes is matched there.
- A hand rests in an attempt if it has notes of its own in that bar and is silent, so long as that
  attempt is the whole run, or the hand is also silent in the run's attempt just before or just after.
  So a hand that misses a single bar has omissions. No hand rests in a score that isn't marked,
  or in a bar where the other has no notes.
- At most one hand rests. If both could, it's the one that the follower took to be resting, or else
  the left. Among slips, the hands are a best guess.
- Hands that finish a bar leave all of it behind, even if the others have later notes in it. So if other
  hands are taken to begin inside that bar, it's a jump back.
- Hands may change with or without a jump. A bar's attempts are numbered together, whichever hands play.
- While one hand rests, the other is followed and judged as if the score had only its part. That goes
  for omissions, covering a bar's start and end, hesitations, and choosing among like passages, also
  after a break. The part's first note counts as the piece's beginning, and a wrong note is put at one
  of the part's chords.
- Passing bars that have only one hand's notes is going onward, and no skip, if that hand is silent in
  the attempts on both sides. Those bars get no report. That stretch is left out of the tempo, but it
  can still be late.
- A report waits for the next attempt, for as long as that has yet to show whether a hand rested or
  bars were skipped. It also waits while a drill is possible, and for as long as the playing is correct
  for other hands in another place, or for another passage that begins in the set bars. A run's first
  two reports wait for its third, or for its end.
- A drill's bars are counted without those that have no notes, and each hand needs a note in one of
  them. Its passes may have any timing, and pauses of any length short of a break, which ends a
  drill that isn't complete.
- If one hand's notes in a drill are all in earlier bars than the other's, the second pass comes onward,
  since a jump back never goes forward. The pause before it can be a hesitation.
- Playing comes before a drill only if all of it is correct from the beginning, as far as that drill
  goes and for as long as its last pass carries on, or if it has spelled a whole part. A first pass
  that's correct by itself may still be moved.
- If a drill fits several passages, and its last pass carries on from only some of them with the right
  notes, it's one of those. That counts up to the next pause of two seconds, or the end of the playing.
  A wrong note after such a pause isn't put in the drill's last chord.
- A drill with a slip in it is a best guess. Once each hand has played the same one to four bars alone,
  each after a pause of two seconds, both are expected to go back to them, however often the second
  hand repeats them first.
- If the same presses fit drills that overlap, the one that's complete first is taken, or else the one
  that began first.
