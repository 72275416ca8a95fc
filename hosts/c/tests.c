// Tests what only shows from C: numbers far out of range, and a full day at its real size.
#include <stdio.h>
#include <stdlib.h>
#include <time.h>

#include "playout.h"

#define EXPECT(condition) \
  do { \
    if (!(condition)) { \
      printf("FAILED at line %d: %s\n", __LINE__, #condition); \
      exit(EXIT_FAILURE); \
    } \
  } while (0)

enum { SECOND = 50, MINUTE = 60 * SECOND, HOUR = 60 * MINUTE };

static playout_Channel open_channel(void) {
  playout_Settings settings = {.preroll = 2 * SECOND, .notice = 5 * SECOND, .horizon = HOUR};
  playout_ChannelOrRefusal opened = playout_Channel_new(&settings, 0, (playout_IntSlice){0});
  EXPECT(opened.kind == playout_ChannelOrRefusal_ok);
  return opened.ok;
}

static bool is_accepted(playout_InstructionListOrRefusal answer) {
  if (answer.kind != playout_InstructionListOrRefusal_ok) return false;
  playout_drop_InstructionList(&answer.ok);
  return true;
}

static bool is_refused(playout_InstructionListOrRefusal answer, int reason) {
  return answer.kind == playout_InstructionListOrRefusal_failed && answer.failed.kind == reason;
}

static void bad_numbers_are_refused_and_do_not_abort(void) {
  playout_Channel channel = open_channel();
  const int64_t extremes[] = {INT64_MIN, -1, playout_end_of_time + 1, INT64_MAX};

  for (size_t i = 0; i < sizeof extremes / sizeof *extremes; i++) {
    int64_t bad = extremes[i];
    playout_Settings settings = {.preroll = 0, .notice = bad, .horizon = bad};
    playout_Item item = {.id = bad, .length = bad};
    playout_FillerClip clip = {.length = bad};

    EXPECT(playout_Channel_new(&settings, 0, (playout_IntSlice){0}).kind == playout_ChannelOrRefusal_failed);
    EXPECT(is_refused(playout_Channel_append(&channel, (playout_ItemSlice){&item, 1}), playout_Refusal_bad_length));
    EXPECT(is_refused(playout_Channel_set_fillers(&channel, (playout_FillerClipSlice){&clip, 1}), playout_Refusal_bad_filler));
    EXPECT(is_refused(playout_Channel_advance(&channel, bad), playout_Refusal_bad_frame));
    EXPECT(is_refused(playout_Channel_end_live(&channel, 1, bad), playout_Refusal_bad_frame));
    EXPECT(is_refused(playout_Channel_expect_live(&channel, 1, bad), playout_Refusal_bad_length));
    EXPECT(is_refused(playout_Channel_set_fixed_start(&channel, 1, (playout_IntOrNone){true, bad}), playout_Refusal_bad_frame));
  }

  playout_drop_Channel(&channel);
}

static double cpu_ms(void) { return clock() * 1000.0 / CLOCKS_PER_SEC; }

static int64_t filler_length(int64_t media) { return 500 + 38 * (-1 - media); }

static void set_even_fillers(playout_Channel *channel) {
  enum { FILLERS = 300 };
  playout_FillerClip clips[FILLERS];
  for (int i = 0; i < FILLERS; i++) clips[i] = (playout_FillerClip){.media = -1 - i, .length = filler_length(-1 - i)};
  EXPECT(is_accepted(playout_Channel_set_fillers(channel, (playout_FillerClipSlice){clips, FILLERS})));
}

// Each hour has a live program that never ends, 60 trailers and a gap of about ten minutes. Every
// filler's length is even, so at every other frame the search tries them all and finds no exact fit.
static void every_hour_starts_on_time(int hours, int64_t every_frame_until) {
  enum { PER_HOUR = 61 };
  playout_Channel channel = open_channel();
  set_even_fillers(&channel);

  size_t count = hours * PER_HOUR + 1;
  playout_Item *items = calloc(count, sizeof *items);
  EXPECT(items != NULL);
  for (size_t i = 0; i < count; i++) {
    items[i] = (playout_Item){.id = i, .media = i, .length = 10 * SECOND, .role.kind = playout_Role_optional};
    if (i % PER_HOUR != 0) continue;

    items[i].length = 40 * MINUTE + 1;
    items[i].role.kind = playout_Role_program;
    items[i].role.program = (playout_Program){.is_live = true, .fixed_start = {true, MINUTE + i / PER_HOUR * HOUR}};
  }
  EXPECT(is_accepted(playout_Channel_append(&channel, (playout_ItemSlice){items, count})));
  free(items);

  // After the part that's run frame by frame, it makes as few calls as are allowed.
  int starts = 0;
  double slowest = 0, began = cpu_ms();
  for (int64_t now = 0; now <= MINUTE + (int64_t)hours * HOUR; now += now < every_frame_until ? 1 : 3 * SECOND) {
    double before = cpu_ms();
    playout_InstructionListOrRefusal answer = playout_Channel_advance(&channel, now);
    double took = cpu_ms() - before;
    if (took > slowest) slowest = took;

    EXPECT(answer.kind == playout_InstructionListOrRefusal_ok);
    for (size_t i = 0; i < answer.ok.size; i++) {
      playout_Instruction each = answer.ok.data[i];
      if (each.kind != playout_Instruction_switch_to || each.switch_to.source.kind != playout_Source_item) continue;

      EXPECT(each.switch_to.source.item == starts * PER_HOUR);
      EXPECT(each.switch_to.at == MINUTE + starts * HOUR && each.switch_to.at >= now + 2 * SECOND);
      starts++;
    }
    playout_drop_InstructionList(&answer.ok);
  }

  EXPECT(starts == hours + 1);
  printf("%d hours: %.0f ms in all, and %.2f ms for the slowest call\n", hours, cpu_ms() - began, slowest);
  playout_drop_Channel(&channel);
}

// An hour's gap is being filled, and each order makes it an odd length, which nothing fits exactly.
static void a_filler_plays_on_while_the_next_start_moves(void) {
  playout_Channel channel = open_channel();
  set_even_fillers(&channel);

  playout_Item news = {.length = MINUTE, .role = {.kind = playout_Role_program, .program = {.fixed_start = {true, HOUR}}}};
  EXPECT(is_accepted(playout_Channel_append(&channel, (playout_ItemSlice){&news, 1})));
  EXPECT(is_accepted(playout_Channel_advance(&channel, 3 * SECOND)));

  double slowest = 0;
  for (int i = 0; i < 20; i++) {
    double before = cpu_ms();
    EXPECT(is_accepted(playout_Channel_set_fixed_start(&channel, news.id, (playout_IntOrNone){true, HOUR + 1 + 2 * i})));
    double took = cpu_ms() - before;
    if (took > slowest) slowest = took;

    playout_SlotList plan = playout_Channel_plan(&channel);
    playout_Slot first = plan.data[0];
    EXPECT(first.source.kind == playout_Source_filler && first.end == 2 * SECOND + filler_length(first.source.filler));
    playout_drop_SlotList(&plan);
  }

  printf("an hour's gap: %.2f ms for the slowest order\n", slowest);
  playout_drop_Channel(&channel);
}

// The gap has no end in sight, so the plan has as many fillers as it ever does.
static void a_distant_start_is_quick(void) {
  playout_Channel channel = open_channel();
  set_even_fillers(&channel);

  const int64_t start = playout_end_of_time - 1;
  playout_Item news = {.length = 1, .role = {.kind = playout_Role_program, .program = {.fixed_start = {true, start}}}};
  double before = cpu_ms();
  EXPECT(is_accepted(playout_Channel_append(&channel, (playout_ItemSlice){&news, 1})));
  double slowest = cpu_ms() - before;

  // In four days, the plan's first fillers all air.
  for (int64_t now = 3 * SECOND; now < 96 * HOUR; now += 3 * SECOND) {
    before = cpu_ms();
    playout_InstructionListOrRefusal answer = playout_Channel_advance(&channel, now);
    double took = cpu_ms() - before;
    if (took > slowest) slowest = took;

    EXPECT(answer.kind == playout_InstructionListOrRefusal_ok);
    for (size_t i = 0; i < answer.ok.size; i++) {
      playout_Instruction each = answer.ok.data[i];
      EXPECT(each.kind != playout_Instruction_switch_to || each.switch_to.source.kind == playout_Source_filler);
    }
    playout_drop_InstructionList(&answer.ok);
  }

  printf("a distant start: %.2f ms for the slowest call\n", slowest);
  playout_drop_Channel(&channel);
}

int main(void) {
  bad_numbers_are_refused_and_do_not_abort();
  every_hour_starts_on_time(1, HOUR);
  every_hour_starts_on_time(24, 42 * MINUTE);
  a_filler_plays_on_while_the_next_start_moves();
  a_distant_start_is_quick();
  return EXIT_SUCCESS;
}
