#include <stdio.h>
#include <stdlib.h>

#include "playout.h"

enum { SKIING, TRAILER, NEWS, FJORD };
static const char *names[] = {"skiing", "trailer", "news", "fjord"};

static const char *name(playout_Source source) {
  if (source.kind == playout_Source_holding) return "holding picture";
  return names[source.kind == playout_Source_item ? source.item : source.filler];
}

// A real daemon would drive its equipment here.
static void obey(int now, playout_InstructionListOrRefusal answer) {
  if (answer.kind != playout_InstructionListOrRefusal_ok) exit(EXIT_FAILURE);
  for (size_t i = 0; i < answer.ok.size; i++) {
    playout_Instruction each = answer.ok.data[i];
    printf("%4d  ", now);
    if (each.kind == playout_Instruction_prepare) printf("prepare %s\n", name(each.prepare));
    if (each.kind == playout_Instruction_release) printf("release %s\n", name(each.release));
    if (each.kind == playout_Instruction_cancel) printf("cancel the switch at %d\n", (int)each.cancel.at);
    if (each.kind == playout_Instruction_switch_to)
      printf("switch to %s at %d\n", name(each.switch_to.source), (int)each.switch_to.at);
  }
  playout_drop_InstructionList(&answer.ok);
}

int main(void) {
  playout_Settings settings = {.preroll = 50, .notice = 125, .horizon = 90000};
  playout_ChannelOrRefusal opened = playout_Channel_new(&settings, 0, (playout_IntSlice){0});
  if (opened.kind != playout_ChannelOrRefusal_ok) return EXIT_FAILURE;
  playout_Channel *channel = &opened.ok;

  playout_Item order[] = {
    {.id = SKIING, .media = SKIING, .length = 1400, .role.program = {.is_live = true, .fixed_start = {true, 100}}},
    {.id = TRAILER, .media = TRAILER, .length = 500, .role.kind = playout_Role_optional},
    {.id = NEWS, .media = NEWS, .length = 1000, .role.program = {.fixed_start = {true, 2000}}},
  };
  playout_FillerClip fjord = {.media = FJORD, .length = 750, .shortest = {true, 100}};
  obey(0, playout_Channel_append(channel, (playout_ItemSlice){order, 3}));
  obey(0, playout_Channel_set_fillers(channel, (playout_FillerClipSlice){&fjord, 1}));

  for (int now = 0; now <= 2000; now++) {
    obey(now, playout_Channel_advance(channel, now));
    if (now == 1700) obey(now, playout_Channel_end_live(channel, SKIING, now));
  }

  playout_drop_Channel(channel);
}
