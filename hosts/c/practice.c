// Prints a line for each attempt at each bar, as soon as it's firm.
//
//     practice SCORE [FIRST_BAR LAST_BAR] < MIDI_LOG
//
// The two bars are the first and the last that the pupil has been set.
// A line of the score is a bar, an onset and some notes, as in "1 0 G3 B3 D5". An L or an R
// marks the notes after it on its line as the left hand's or the right's, as in "1 0 L G3 B3 R D5".
// A line of the log is a time in milliseconds and any bytes that the piano sent then, in hex, as in
// "1500 90 3c 50". In both, a word that begins with # starts a comment.
#define _POSIX_C_SOURCE 200809L
#include <errno.h>
#include <inttypes.h>
#include <stdio.h>
#include <stdlib.h>
#include <string.h>
#include "follower.h"

// ---- Reading ----

typedef struct {
  FILE *file;
  const char *name;
  long line_number;
  char *line;
  size_t capacity;
} Input;

static _Noreturn void refuse(const Input *input, const char *why) {
  fprintf(stderr, "%s:%ld: %s\n", input->name, input->line_number, why);
  exit(1);
}

// Pass a line to get its first word, and NULL to get the next.
static char *word_of(char *line) {
  char *word = strtok(line, " \t\r\n");
  return word && word[0] != '#' ? word : NULL;
}

// Moves to the next line that has any words, and returns its first, or NULL at the end.
static char *next_line(Input *input) {
  while (getline(&input->line, &input->capacity, input->file) >= 0) {
    input->line_number++;
    char *word = word_of(input->line);
    if (word) return word;
  }
  if (!feof(input->file)) refuse(input, strerror(errno));
  return NULL;
}

// The library stops the program if a number is outside its type's range, so each is checked here.
static int64_t number(const Input *input, const char *word, int base, int64_t low, int64_t high) {
  if (!word) refuse(input, "a number is missing");
  char *end;
  errno = 0;
  int64_t value = strtoll(word, &end, base);
  if (end == word || *end) refuse(input, "that's not a number");
  if (errno || value < low || value > high) refuse(input, "a number is out of range");
  return value;
}

// Reads a name such as C4, which is middle C, F#5 or Bb2.
static uint8_t key_named(const Input *input, const char *name) {
  static const int semitones[] = {9, 11, 0, 2, 4, 5, 7};
  if (name[0] < 'A' || name[0] > 'G') refuse(input, "a note begins with a letter from A to G");
  int shift = name[1] == '#' ? 1 : name[1] == 'b' ? -1 : 0;
  int64_t octave = number(input, name + (shift ? 2 : 1), 10, -1, 9);
  int64_t key = 12 * (octave + 1) + semitones[name[0] - 'A'] + shift;
  if (key < 0 || key > 127) refuse(input, "MIDI has no such note");
  return (uint8_t)key;
}

// Returns false unless the whole of the argument is a number.
static bool read_bar(const char *argument, int64_t *bar) {
  char *end;
  errno = 0;
  *bar = strtoll(argument, &end, 10);
  return end != argument && !*end && !errno;
}

static follower_Follower load_score(const char *path, const follower_Settings *settings) {
  Input input = {.file = fopen(path, "r"), .name = path};
  if (!input.file) {
    perror(path);
    exit(1);
  }

  follower_WrittenNote *notes = NULL;
  size_t size = 0, capacity = 0;
  for (char *word; (word = next_line(&input));) {
    int64_t bar = number(&input, word, 10, INT64_MIN, INT64_MAX);
    int64_t onset = number(&input, word_of(NULL), 10, 0, INT64_C(1) << 56);
    follower_HandOrNone hand = {.is_some = false};
    while ((word = word_of(NULL))) {
      if (strcmp(word, "L") == 0 || strcmp(word, "R") == 0) {
        hand = (follower_HandOrNone){.is_some = true, .value = word[0] == 'L' ? follower_Hand_left : follower_Hand_right};
        continue;
      }
      if (size == capacity) {
        capacity = 2 * capacity + 64;
        notes = realloc(notes, capacity * sizeof *notes);
        if (!notes) refuse(&input, "out of memory");
      }
      notes[size++] = (follower_WrittenNote){.bar = bar, .onset = onset, .key = key_named(&input, word), .hand = hand};
    }
  }
  free(input.line);
  fclose(input.file);

  follower_FollowerOrBadScore made = follower_Follower_new((follower_WrittenNoteSlice){notes, size}, settings);
  free(notes);
  if (made.kind == follower_FollowerOrBadScore_ok) return made.ok;

  switch (made.failed.kind) {
    case follower_BadScore_no_notes:
      fprintf(stderr, "%s: there are no notes\n", path);
      break;
    case follower_BadScore_bars_out_of_order:
      fprintf(stderr, "%s: the bars are out of order at onset %" PRId64 "\n", path, made.failed.bars_out_of_order);
      break;
    case follower_BadScore_partly_marked:
      fprintf(stderr, "%s: a note at onset %" PRId64 " has no hand, though others do\n", path, made.failed.partly_marked);
      break;
    case follower_BadScore_bad_set_bars:
      fprintf(stderr, "%s: there are no notes from bar %" PRId64 " to bar %" PRId64 "\n", path,
              settings->set_bars.value.first, settings->set_bars.value.last);
      break;
  }
  exit(1);
}

// ---- Printing ----

static void print_note(const char *what, uint8_t key, int64_t onset) {
  static const char *names[] = {"C", "C#", "D", "Eb", "E", "F", "F#", "G", "G#", "A", "Bb", "B"};
  printf(", %s %s%d at %" PRId64, what, names[key % 12], key / 12 - 1, onset);
}

static void print_report(const follower_BarReport *report) {
  printf("bar %" PRId64 ", try %" PRId64, report->bar, report->attempt);
  follower_Arrival arrival = report->arrival;
  if (arrival.kind == follower_Arrival_jumped_back) printf(" (back from bar %" PRId64 ")", arrival.jumped_back);
  if (arrival.kind == follower_Arrival_skipped_ahead) printf(" (skipped from bar %" PRId64 ")", arrival.skipped_ahead);
  if (report->resting.is_some) printf(", %s hand alone", report->resting.value == follower_Hand_left ? "right" : "left");

  size_t right = 0;
  for (size_t i = 0; i < report->notes.size; i++) right += report->notes.data[i].verdict == follower_Verdict_matched;
  printf(": %zu right", right);

  if (!report->covers_start) printf(", began mid-bar");
  for (size_t i = 0; i < report->notes.size; i++) {
    const follower_PlayedNote *note = &report->notes.data[i];
    if (note->verdict == follower_Verdict_extra) print_note("wrong", note->key, note->onset);
  }
  for (size_t i = 0; i < report->omissions.size; i++) {
    print_note("missed", report->omissions.data[i].key, report->omissions.data[i].onset);
  }
  for (size_t i = 0; i < report->hesitations.size; i++) {
    const follower_Hesitation *hesitation = &report->hesitations.data[i];
    printf(", hesitated %.1f s at %" PRId64, (double)hesitation->delay / 1e6, hesitation->onset);
  }
  puts(report->covers_end ? "" : ", broke off");
}

// Prints the reports, and frees them.
static void deliver(follower_BarReportList reports) {
  for (size_t i = 0; i < reports.size; i++) print_report(&reports.data[i]);
  follower_drop_BarReportList(&reports);
  if (fflush(stdout) != 0) {
    perror("standard output");
    exit(1);
  }
}

// ---- Following ----

static void push(follower_Follower *follower, const Input *log, follower_Bytes bytes, follower_Duration time) {
  follower_BarReportListOrTimeWentBack pushed = follower_Follower_push(follower, bytes, time);
  if (pushed.kind == follower_BarReportListOrTimeWentBack_failed) refuse(log, "the time went back");
  deliver(pushed.ok);
}

int main(int argc, char **argv) {
  follower_Settings settings = follower_default_settings();
  follower_SetBars *bars = &settings.set_bars.value;
  settings.set_bars.is_some = argc == 4 && read_bar(argv[2], &bars->first) && read_bar(argv[3], &bars->last);
  if (argc != 2 && !settings.set_bars.is_some) {
    fputs("usage: practice SCORE [FIRST_BAR LAST_BAR] < MIDI_LOG\n", stderr);
    return 2;
  }

  follower_Follower follower = load_score(argv[1], &settings);
  Input log = {.file = stdin, .name = "log"};
  for (char *word; (word = next_line(&log));) {
    follower_Duration time = 1000 * number(&log, word, 10, 0, (INT64_C(1) << 60) / 1000);
    uint8_t bytes[64];
    size_t size = 0;
    while ((word = word_of(NULL))) {
      if (size == sizeof bytes) {
        push(&follower, &log, (follower_Bytes){bytes, size}, time);
        size = 0;
      }
      bytes[size++] = (uint8_t)number(&log, word, 16, 0, 255);
    }
    push(&follower, &log, (follower_Bytes){bytes, size}, time);
  }

  deliver(follower_Follower_finish(&follower));
  follower_drop_Follower(&follower);
  free(log.line);
  return 0;
}
