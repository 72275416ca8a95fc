// A small playout daemon, with a printed log in place of the video equipment and a loop in place of
// the clock. It runs an hour in which the skiing overruns, a news flash breaks in and a filler fails.
#include <inttypes.h>
#include <stdio.h>
#include <stdlib.h>

#include "playout.h"

enum { SECOND = 25, MINUTE = 60 * SECOND, HOUR = 60 * MINUTE };
enum { PREROLL = 2 * SECOND, NOTICE = 5 * SECOND };

// Here an item and its media have the same number, except that a rest has its program's media.
enum {
  SKIING, NEWS_TRAILER, SKIING_TRAILER, DRAMA_TRAILER, MAGAZINE, NEWS, FJORD, AURORA, FERRY,
  DRAMA_PROMO, FLASH, MAGAZINE_REST, DRAMA,
};

static const char *const names[] = {
  "Skiing", "News trailer", "Skiing trailer", "Drama trailer", "Magazine", "News", "Fjord", "Aurora", "Ferry",
  "Drama promo", "News flash", "Rest of the magazine",
};

// The switches that are waiting. Each is for its own frame, from now up to NOTICE frames ahead.
static struct { bool is_set; playout_Source source; } switches[NOTICE + 1];
static int64_t now;
static playout_Channel *channel;

static const char *name_of(playout_Source source) {
  if (source.kind == playout_Source_holding) return "Holding picture";
  return names[source.kind == playout_Source_item ? source.item : source.filler];
}

static void note(const char *what, const char *name) {
  printf("%02" PRId64 ":%02" PRId64 ":%02" PRId64 ":%02" PRId64 "  %-8s %s\n",
         now / HOUR, now / MINUTE % 60, now / SECOND % 60, now % SECOND, what, name);
}

// The rest of a recording is cued where viewers left it, and anything else at its first frame.
static void prepare(playout_Source source) {
  playout_IntOrNone frame = {0};
  if (source.kind == playout_Source_item) frame = playout_Channel_resume_frame(channel, source.item);

  char cue[80];
  snprintf(cue, sizeof cue, "%s, from frame %" PRId64, name_of(source), frame.value);
  note("prepare", frame.is_some ? cue : name_of(source));
}

static void obey(playout_InstructionList instructions) {
  for (size_t i = 0; i < instructions.size; i++) {
    playout_Instruction each = instructions.data[i];
    switch (each.kind) {
    case playout_Instruction_prepare:
      prepare(each.prepare);
      break;
    case playout_Instruction_release:
      note("release", name_of(each.release));
      break;
    case playout_Instruction_switch_to:
      // This daemon never stalls. One that does can get a frame that's past, and joins in progress.
      switches[each.switch_to.at % (NOTICE + 1)].is_set = true;
      switches[each.switch_to.at % (NOTICE + 1)].source = each.switch_to.source;
      break;
    case playout_Instruction_cancel:
      switches[each.cancel.at % (NOTICE + 1)].is_set = false;
      break;
    }
  }
  playout_drop_InstructionList(&instructions);
}

// A refusal changes nothing, so the daemon logs it and carries on.
static void obey_unless_refused(playout_InstructionListOrRefusal answer) {
  if (answer.kind == playout_InstructionListOrRefusal_ok) obey(answer.ok);
  else fprintf(stderr, "a call was refused, with reason %d\n", answer.failed.kind);
}

static void air_one_frame(void) {
  if (switches[now % (NOTICE + 1)].is_set) note("ON AIR", name_of(switches[now % (NOTICE + 1)].source));
  switches[now % (NOTICE + 1)].is_set = false;
}

static void show_losses(void) {
  playout_LossList losses = playout_Channel_losses(channel);
  for (size_t i = 0; i < losses.size; i++) {
    note(losses.data[i].frames == 0 ? "dropping" : "cutting", names[losses.data[i].id]);
  }
  playout_drop_LossList(&losses);
}

#define SOME(n) {.is_some = true, .value = (n)}
#define PROGRAM(n, frames, ...) \
  {.id = n, .media = n, .length = frames, .role = {.kind = playout_Role_program, .program = {__VA_ARGS__}}}
#define OPTIONAL(n, frames, ...) \
  {.id = n, .media = n, .length = frames, .role = {.kind = playout_Role_optional, .optional = {__VA_ARGS__}}}
#define SLICE(array) {array, sizeof array / sizeof *array}

static const playout_Item running_order[] = {
  PROGRAM(SKIING, 45 * MINUTE, .is_live = true, .fixed_start = SOME(18 * HOUR)),
  OPTIONAL(NEWS_TRAILER, 20 * SECOND, .priority = 2, .promotes = SOME(NEWS)),
  OPTIONAL(SKIING_TRAILER, 30 * SECOND, .priority = 3, .promotes = SOME(SKIING)),
  OPTIONAL(DRAMA_TRAILER, 160 * SECOND, .priority = 1, .promotes = SOME(DRAMA)),
  PROGRAM(MAGAZINE, 12 * MINUTE, .shortest = SOME(8 * MINUTE)),
  PROGRAM(NEWS, 30 * MINUTE, .is_live = true, .fixed_start = SOME(19 * HOUR)),
};

static const playout_FillerClip fillers[] = {
  {.media = FJORD, .length = 25 * SECOND},
  {.media = AURORA, .length = 2 * MINUTE, .shortest = SOME(10 * SECOND)},
  {.media = FERRY, .length = 5 * MINUTE, .shortest = SOME(15 * SECOND)},
  {.media = DRAMA_PROMO, .length = 40 * SECOND, .shortest = SOME(20 * SECOND), .promotes = SOME(DRAMA)},
};

// Inserts a live flash at the end of the order, and takes it to air.
static void break_in(void) {
  playout_Change changes[] = {
    {.kind = playout_Change_insert, .insert = {.item = PROGRAM(FLASH, 45 * SECOND, .is_live = true)}},
  };
  obey_unless_refused(playout_Channel_edit_order(channel, (playout_ChangeSlice)SLICE(changes)));
  obey_unless_refused(playout_Channel_take_program(channel, FLASH, (playout_IntOrNone)SOME(MAGAZINE_REST)));
}

int main(void) {
  now = 18 * HOUR - 10 * SECOND;
  playout_Settings settings = {.preroll = PREROLL, .notice = NOTICE, .horizon = HOUR};
  playout_ChannelOrRefusal opened = playout_Channel_new(&settings, now, (playout_IntSlice){0});
  if (opened.kind != playout_ChannelOrRefusal_ok) return EXIT_FAILURE;
  channel = &opened.ok;

  obey_unless_refused(playout_Channel_append(channel, (playout_ItemSlice)SLICE(running_order)));
  obey_unless_refused(playout_Channel_set_fillers(channel, (playout_FillerClipSlice)SLICE(fillers)));

  // Each frame: advance, then report what has happened, and then make the switch that's due.
  for (; now <= 19 * HOUR; now++) {
    obey_unless_refused(playout_Channel_advance(channel, now));

    if (now == 18 * HOUR + 46 * MINUTE + 38 * SECOND + 7) {
      note("ended", names[SKIING]);
      obey_unless_refused(playout_Channel_end_live(channel, SKIING, now));
      show_losses();
    }
    if (now == 18 * HOUR + 50 * MINUTE) {
      note("taken", names[FLASH]);
      break_in();
    }
    if (now == 18 * HOUR + 50 * MINUTE + 32 * SECOND) {
      note("ended", names[FLASH]);
      obey_unless_refused(playout_Channel_end_live(channel, FLASH, now));
    }
    if (now == 18 * HOUR + 55 * MINUTE) {
      note("failed", names[AURORA]);
      obey(playout_Channel_fail_media(channel, AURORA));
    }

    air_one_frame();
  }

  playout_drop_Channel(channel);
  return EXIT_SUCCESS;
}
