// Tests what only shows from C: numbers far out of range, and a full day at its real size.
#include <stdio.h>
#include <stdlib.h>
#include <time.h>

#include "playout.h"

#define EXPECT(condition) \
  do { \
    if (!(condition)) { \
      printf("FAILED at line %d: %s\n", __LINE__, #condition); \
      exit(EXIT_FAILURE); \
    } \
  } while (0)

enum { SECOND = 50, MINUTE = 60 * SECOND, HOUR = 60 * MINUTE };

static playout_Channel open_channel(void) {
  playout_Settings settings = {.preroll = 2 * SECOND, .notice = 5 * SECOND, .horizon = HOUR};
  playout_ChannelOrRefusal opened = playout_Channel_new(&settings, 0, (playout_IntSlice){0});
  EXPECT(opened.kind == playout_ChannelOrRefusal_ok);
  return opened.ok;
}

static bool is_accepted(playout_InstructionListOrRefusal answer) {
  if (answer.kind != playout_InstructionListOrRefusal_ok) return false;
  playout_drop_InstructionList(&answer.ok);
  return true;
}

static bool is_refused(playout_InstructionListOrRefusal answer, int reason) {
  return answer.kind == playout_InstructionListOrRefusal_failed && answer.failed.kind == reason;
}

static void bad_numbers_are_refused_and_do_not_abort(void) {
  playout_Channel channel = open_channel();
  const int64_t extremes[] = {INT64_MIN, -1, playout_end_of_time + 1, INT64_MAX};

  for (size_t i = 0; i < sizeof extremes / sizeof *extremes; i++) {
    int64_t bad = extremes[i];
    playout_Settings settings = {.preroll = 0, .notice = bad, .horizon = bad};
    playout_Item item = {.id = bad, .length = bad};
    playout_FillerClip clip = {.length = bad};

    EXPECT(playout_Channel_new(&settings, 0, (playout_IntSlice){0}).kind == playout_ChannelOrRefusal_failed);
    EXPECT(is_refused(playout_Channel_append(&channel, (playout_ItemSlice){&item, 1}), playout_Refusal_bad_length));
    EXPECT(is_refused(playout_Channel_set_fillers(&channel, (playout_FillerClipSlice){&clip, 1}), playout_Refusal_bad_filler));
    EXPECT(is_refused(playout_Channel_advance(&channel, bad), playout_Refusal_bad_frame));
    EXPECT(is_refused(playout_Channel_end_live(&channel, 1, bad), playout_Refusal_bad_frame));
    EXPECT(is_refused(playout_Channel_expect_live(&channel, 1, bad), playout_Refusal_bad_length));
    EXPECT(is_refused(playout_Channel_set_fixed_start(&channel, 1, (playout_IntOrNone){true, bad}), playout_Refusal_bad_frame));

    playout_Change change = {.kind = playout_Change_insert, .insert = {.item = item}};
    EXPECT(is_refused(playout_Channel_edit_order(&channel, (playout_ChangeSlice){&change, 1}), playout_Refusal_bad_length));
    EXPECT(is_refused(playout_Channel_take_program(&channel, bad, (playout_IntOrNone){true, bad}), playout_Refusal_unknown_item));
    EXPECT(!playout_Channel_resume_frame(&channel, bad).is_some);
  }

  playout_drop_Channel(&channel);
}

static double cpu_ms(void) { return clock() * 1000.0 / CLOCKS_PER_SEC; }

enum { PER_HOUR = 61 };

static int64_t filler_length(int64_t media) { return 500 + 38 * (-1 - media); }

// If this is set, every third filler is a trailer, for a program that's later in the day or unknown.
static bool has_trailers;

static void set_even_fillers(playout_Channel *channel) {
  enum { FILLERS = 300 };
  playout_FillerClip clips[FILLERS];
  for (int i = 0; i < FILLERS; i++) {
    clips[i] = (playout_FillerClip){.media = -1 - i, .length = filler_length(-1 - i)};
    clips[i].promotes = (playout_IntOrNone){has_trailers && i % 3 == 0, (2 + i / 3) * PER_HOUR};
  }
  EXPECT(is_accepted(playout_Channel_set_fillers(channel, (playout_FillerClipSlice){clips, FILLERS})));
}

// Each hour has a live program that never ends, 60 trailers and a gap of about ten minutes. Every
// filler's length is even, so at every other frame the search tries them all and finds no exact fit.
static playout_Channel open_busy_channel(int hours) {
  playout_Channel channel = open_channel();
  set_even_fillers(&channel);

  size_t count = hours * PER_HOUR + 1;
  playout_Item *items = calloc(count, sizeof *items);
  EXPECT(items != NULL);
  for (size_t i = 0; i < count; i++) {
    items[i] = (playout_Item){.id = i, .media = i, .length = 10 * SECOND, .role.kind = playout_Role_optional};
    if (i % PER_HOUR != 0) continue;

    items[i].length = 40 * MINUTE + 1;
    items[i].role.kind = playout_Role_program;
    items[i].role.program = (playout_Program){.is_live = true, .fixed_start = {true, MINUTE + i / PER_HOUR * HOUR}};
  }
  EXPECT(is_accepted(playout_Channel_append(&channel, (playout_ItemSlice){items, count})));
  free(items);
  return channel;
}

static void every_hour_starts_on_time(int hours, int64_t every_frame_until) {
  playout_Channel channel = open_busy_channel(hours);

  // After the part that's run frame by frame, it makes as few calls as are allowed.
  int starts = 0;
  double slowest = 0, began = cpu_ms();
  for (int64_t now = 0; now <= MINUTE + (int64_t)hours * HOUR; now += now < every_frame_until ? 1 : 3 * SECOND) {
    double before = cpu_ms();
    playout_InstructionListOrRefusal answer = playout_Channel_advance(&channel, now);
    double took = cpu_ms() - before;
    if (took > slowest) slowest = took;

    EXPECT(answer.kind == playout_InstructionListOrRefusal_ok);
    for (size_t i = 0; i < answer.ok.size; i++) {
      playout_Instruction each = answer.ok.data[i];
      if (each.kind != playout_Instruction_switch_to || each.switch_to.source.kind != playout_Source_item) continue;

      EXPECT(each.switch_to.source.item == starts * PER_HOUR);
      EXPECT(each.switch_to.at == MINUTE + starts * HOUR && each.switch_to.at >= now + 2 * SECOND);
      starts++;
    }
    playout_drop_InstructionList(&answer.ok);
  }

  EXPECT(starts == hours + 1);
  printf("%d hours: %.0f ms in all, and %.2f ms for the slowest call\n", hours, cpu_ms() - began, slowest);
  playout_drop_Channel(&channel);
}

// An hour's gap is being filled, and each order makes it an odd length, which nothing fits exactly.
static void a_filler_plays_on_while_the_next_start_moves(void) {
  playout_Channel channel = open_channel();
  set_even_fillers(&channel);

  playout_Item news = {.length = MINUTE, .role = {.kind = playout_Role_program, .program = {.fixed_start = {true, HOUR}}}};
  EXPECT(is_accepted(playout_Channel_append(&channel, (playout_ItemSlice){&news, 1})));
  EXPECT(is_accepted(playout_Channel_advance(&channel, 3 * SECOND)));

  double slowest = 0;
  for (int i = 0; i < 20; i++) {
    double before = cpu_ms();
    EXPECT(is_accepted(playout_Channel_set_fixed_start(&channel, news.id, (playout_IntOrNone){true, HOUR + 1 + 2 * i})));
    double took = cpu_ms() - before;
    if (took > slowest) slowest = took;

    playout_SlotList plan = playout_Channel_plan(&channel);
    playout_Slot first = plan.data[0];
    EXPECT(first.source.kind == playout_Source_filler && first.end == 2 * SECOND + filler_length(first.source.filler));
    playout_drop_SlotList(&plan);
  }

  printf("an hour's gap: %.2f ms for the slowest order\n", slowest);
  playout_drop_Channel(&channel);
}

// The gap has no end in sight, so the plan has as many fillers as it ever does.
static void a_distant_start_is_quick(void) {
  playout_Channel channel = open_channel();
  set_even_fillers(&channel);

  const int64_t start = playout_end_of_time - 1;
  playout_Item news = {.length = 1, .role = {.kind = playout_Role_program, .program = {.fixed_start = {true, start}}}};
  double before = cpu_ms();
  EXPECT(is_accepted(playout_Channel_append(&channel, (playout_ItemSlice){&news, 1})));
  double slowest = cpu_ms() - before;

  // In four days, the plan's first fillers all air.
  for (int64_t now = 3 * SECOND; now < 96 * HOUR; now += 3 * SECOND) {
    before = cpu_ms();
    playout_InstructionListOrRefusal answer = playout_Channel_advance(&channel, now);
    double took = cpu_ms() - before;
    if (took > slowest) slowest = took;

    EXPECT(answer.kind == playout_InstructionListOrRefusal_ok);
    for (size_t i = 0; i < answer.ok.size; i++) {
      playout_Instruction each = answer.ok.data[i];
      EXPECT(each.kind != playout_Instruction_switch_to || each.switch_to.source.kind == playout_Source_filler);
    }
    playout_drop_InstructionList(&answer.ok);
  }

  printf("a distant start: %.2f ms for the slowest call\n", slowest);
  playout_drop_Channel(&channel);
}

// Each of 800 changes names a trailer of its own, from the far end of the day.
static playout_Change nth_change(int n) {
  int64_t id = (23 - n / 60) * PER_HOUR + 1 + n % 60;
  playout_Item item = {.id = id, .media = 5000 + n, .length = SECOND, .role.kind = playout_Role_optional};
  switch (n % 4) {
  case 0:
    item.id = 5000 + n;
    return (playout_Change){.kind = playout_Change_insert, .insert = {item, {true, id}}};
  case 1: return (playout_Change){.kind = playout_Change_remove, .remove = id};
  case 2: return (playout_Change){.kind = playout_Change_move, .move = {id, {true, 1}}};
  default: return (playout_Change){.kind = playout_Change_replace, .replace = item};
  }
}

// The plan is reworked once for an edit, and comes out as if each change were an edit of its own.
static void hundreds_of_changes_are_quick(void) {
  enum { CHANGES = 800 };
  playout_Change changes[CHANGES];
  for (int n = 0; n < CHANGES; n++) changes[n] = nth_change(n);

  playout_Channel whole = open_busy_channel(24), piecemeal = open_busy_channel(24);
  double began = cpu_ms();
  EXPECT(is_accepted(playout_Channel_edit_order(&whole, (playout_ChangeSlice){changes, CHANGES})));
  double at_once = cpu_ms() - began;

  began = cpu_ms();
  for (int n = 0; n < CHANGES; n++) {
    EXPECT(is_accepted(playout_Channel_edit_order(&piecemeal, (playout_ChangeSlice){&changes[n], 1})));
  }
  double one_by_one = cpu_ms() - began;
  EXPECT(at_once < one_by_one / 4);

  playout_SlotList a = playout_Channel_plan(&whole), b = playout_Channel_plan(&piecemeal);
  EXPECT(a.size == b.size);
  for (size_t i = 0; i < a.size; i++) {
    EXPECT(a.data[i].end == b.data[i].end && a.data[i].source.kind == b.data[i].source.kind);
    EXPECT(a.data[i].source.kind != playout_Source_item || a.data[i].source.item == b.data[i].source.item);
  }

  printf("%d changes: %.2f ms as one edit, and %.0f ms one by one\n", CHANGES, at_once, one_by_one);
  playout_drop_SlotList(&a);
  playout_drop_SlotList(&b);
  playout_drop_Channel(&whole);
  playout_drop_Channel(&piecemeal);
}

int main(void) {
  bad_numbers_are_refused_and_do_not_abort();
  every_hour_starts_on_time(1, HOUR);
  every_hour_starts_on_time(24, 42 * MINUTE);
  a_filler_plays_on_while_the_next_start_moves();
  a_distant_start_is_quick();
  hundreds_of_changes_are_quick();

  puts("with 100 trailers among the fillers:");
  has_trailers = true;
  every_hour_starts_on_time(24, 42 * MINUTE);
  a_filler_plays_on_while_the_next_start_moves();
  a_distant_start_is_quick();
  return EXIT_SUCCESS;
}
