# Notes

## Open questions
- **Is a pause an error in a "correct performance"?** Taken as yes: right notes with a stop in the
  middle get a hesitation, and nothing else. A steady performance gets none, at any tempo.
- **Is a wrong note matched or extra?** Taken as extra. F played for E is reported as an extra F and
  an omitted E at the same onset.
- **Do releases matter?** Taken as no. They're read, but how long a key is held isn't judged, and
  nor are loudness and the pedals.

## Rules that must always hold
1. Every note that I play is in exactly one report, either matched to one written note of the same
   key or marked extra. No written note is matched twice in one attempt.
2. If I play the piece correctly from the beginning, I'm told of no errors, whatever order a chord's
   notes arrive in.
3. A report that my teacher has seen never changes, and no later report judges its notes again.
4. When I slip or go back, the follower finds me again, and blames the bar where it happened.
5. The reports depend on what I played and when, and not on how the bytes were split into pushes.
6. Nothing that the piano sends can crash the program.

## Other rules
- Presses that are at most 70 ms apart are one played chord. A press has the time of the push that
  completed its message.
- Every channel is heard unless the settings leave it out, so a doubled voice makes extra notes.
- A hesitation is a chord that's late by at least 400 ms, and by at least half of the time that was
  due. Being early is never reported.
- The tempo for that is the pupil's median over this bar and the two before. It's forgotten at a
  jump or a break, and the pause before a jump isn't a hesitation.
- A jump back begins a new attempt, even inside one bar. So does playing the piece again. A single
  repeated note is usually taken as extra instead.
- The rest of a bar that's abandoned isn't omitted, but the rest of a chord that was begun is. Going
  straight on to the next bar omits all that was passed, and so does starting late in the first bar.
- A bar that's skipped whole, or has no notes, gets no report. After a skip, the next report says
  which bar was left.
- A break forgets the place, but not how many attempts each bar has had.
- Where passages are alike and later notes don't tell them apart, a restart is taken to be in this
  bar or the one before, or else at the beginning, or else at the nearest bar line behind.
- A score is refused if it has no notes, if its bar numbers fall, or if one onset is in two bars. A
  key that's written twice at one onset is one note.
