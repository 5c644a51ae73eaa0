// A small trainer, which plays seven lessons on one rural 11 kV substation.
//
//   source -[incomer]- busbar -+-[relay]---- town
//                              +-[recloser]- farm line -+-[fuse]- pump spur
//                                                       +-------- village
#include "shorthand.h"

#include <inttypes.h>
#include <stdio.h>
#include <stdlib.h>

enum { BUSBAR, TOWN, FARM_LINE, PUMP_SPUR, VILLAGE };

static const char *const section_names[] = {"busbar", "town", "farm line", "pump spur", "village"};
static const char *const device_names[] = {"incomer", "town relay", "recloser", "pump fuse"};

// Each has the resistance and reactance of a phase, and then of the earth return, in milliohms.
// The source's earthing resistor is 20 ohms.
static const breakers_Section sections[] = {
    [BUSBAR] = {SOURCE(11000), {100, 1000}, {20000, 0}},
    [TOWN] = {FED_BY(BUSBAR), {600, 700}, {100, 800}},
    [FARM_LINE] = {FED_BY(BUSBAR), {1200, 1400}, {200, 1600}},
    [PUMP_SPUR] = {FED_BY(FARM_LINE), {3500, 1600}, {200, 1800}},
    [VILLAGE] = {FED_BY(FARM_LINE), {800, 500}, {100, 600}},
};

static const char *const customer_names[] = {"clinic", "bakery", "dairy", "borehole", "school"};
static const int64_t customers[] = {TOWN, TOWN, FARM_LINE, PUMP_SPUR, VILLAGE};

// The settings that differ from lesson to lesson.
typedef struct {
  breakers_Duration reset_time;
  breakers_Duration earth_time;
} Incomer;

#define WELL_GRADED {.reset_time = 0, .earth_time = 1 * SECONDS}

// One thing that the weather or the control room does.
typedef struct {
  enum { STRIKE, WAIT, CLOSE, BLOCK, UNBLOCK } action;
  int64_t section;
  breakers_Fault fault;
  breakers_Duration span;
} Step;

// After its last step, a lesson plays on for a minute.
typedef struct {
  const char *title;
  Incomer incomer;
  const Step *steps;
  size_t step_count;
} Lesson;

#define STEPS(...) \
  .steps = (const Step[]){__VA_ARGS__}, .step_count = COUNT(((const Step[]){__VA_ARGS__}))

static const Lesson lessons[] = {
    {.title = "Lightning on the pump spur: a fast trip saves the fuse",
     .incomer = WELL_GRADED,
     STEPS({STRIKE, .section = PUMP_SPUR, .fault = ARC(200 * MS)})},

    {.title = "A tree on the pump spur: the fuse is still hot",
     .incomer = WELL_GRADED,
     STEPS({STRIKE, .section = PUMP_SPUR, .fault = DEAD_SHORT})},

    {.title = "A conductor down in the village: the recloser locks out",
     .incomer = WELL_GRADED,
     STEPS({STRIKE, .section = VILLAGE, .fault = DEAD_SHORT})},

    {.title = "The same, but the incomer's disc takes 20 s to unwind",
     .incomer = {.reset_time = 20 * SECONDS, .earth_time = 1 * SECONDS},
     STEPS({STRIKE, .section = VILLAGE, .fault = DEAD_SHORT})},

    {.title = "A conductor on dry ground by the pump: only the sensitive element sees it",
     .incomer = WELL_GRADED,
     STEPS({STRIKE, .section = PUMP_SPUR, .fault = EARTH_FAULT(500)})},

    {.title = "An earth fault in town and an arc by the pump add up in an incomer that's set too "
              "fast",
     .incomer = {.reset_time = 0, .earth_time = 50 * MS},
     STEPS({STRIKE, .section = TOWN, .fault = EARTH_FAULT(25)},
           {STRIKE, .section = PUMP_SPUR, .fault = EARTH_ARC(8, 200 * MS)})},

    // The control room tries the line while the recloser is still blocked, and again once it isn't.
    {.title = "A crew on the live farm line: the recloser is blocked, so one trip leaves it dead",
     .incomer = WELL_GRADED,
     STEPS({BLOCK, .section = FARM_LINE},
           {STRIKE, .section = FARM_LINE, .fault = DEAD_SHORT},
           {WAIT, .span = 10 * SECONDS},
           {CLOSE, .section = FARM_LINE},
           {WAIT, .span = 10 * SECONDS},
           {UNBLOCK, .section = FARM_LINE},
           {WAIT, .span = 10 * SECONDS},
           {CLOSE, .section = FARM_LINE})},
};

static void give_up(breakers_Problem problem) {
  breakers_Text message = breakers_Problem_message(&problem);
  fprintf(stderr, "trainer: %.*s\n", (int)message.size, message.data);
  breakers_drop_Text(&message);
  exit(1);
}

static void must(breakers_NothingOrProblem result) {
  if (result.kind == breakers_NothingOrProblem_failed) give_up(result.failed);
}

static breakers_Simulation new_substation(Incomer incomer) {
  breakers_Point incomer_earth[] = {{200, incomer.earth_time}};
  breakers_Point feeder_earth[] = {{40, 400 * MS}};
  breakers_Point sensitive[] = {{5, 5 * SECONDS}};
  breakers_Point melting[] = {{130, 300 * SECONDS}, {300, 2 * SECONDS}, {4000, 8 * MS}};
  breakers_Point fast[] = {{200, 100 * MS}, {1000, 40 * MS}};
  breakers_Attempt attempts[] = {
      {.dead_time = 1 * SECONDS, .curve = IEC(very_inverse, 200, 0.3)},
      {.dead_time = 2 * SECONDS, .curve = IEC(very_inverse, 200, 0.3)},
  };
  breakers_Device devices[] = {
      {.section = BUSBAR,
       .mechanism = RELAY(.reset_time = incomer.reset_time,
                          .earth_curve = SOME(POINTS(incomer_earth))),
       .curve = IEC(standard_inverse, 600, 0.15),
       .clearing_time = 60 * MS},
      {.section = TOWN,
       .mechanism = RELAY(.reset_time = 0, .earth_curve = SOME(POINTS(feeder_earth))),
       .curve = IEC(standard_inverse, 300, 0.1),
       .clearing_time = 60 * MS},
      {.section = FARM_LINE,
       .mechanism = RECLOSER(attempts, .reset_time = 0, .reclaim_time = 30 * SECONDS,
                             .earth_curve = SOME(POINTS(feeder_earth)),
                             .sensitive_curve = SOME(POINTS(sensitive))),
       .curve = POINTS(fast),
       .clearing_time = 40 * MS},
      {.section = PUMP_SPUR,
       .mechanism = FUSE(.cooling_time = 15 * SECONDS),
       .curve = POINTS(melting),
       .clearing_time = 10 * MS},
  };

  breakers_SimulationOrProblem result = NEW_SIMULATION(sections, devices, customers);
  if (result.kind == breakers_SimulationOrProblem_failed) give_up(result.failed);
  return result.ok;
}

static double seconds(breakers_Duration time) { return (double)time / SECONDS; }
static double percent(int64_t progress) { return 100.0 * progress / breakers_full_progress; }

// The phase element is the usual one, and goes without saying.
static const char *const on_element[] = {
    [breakers_Element_phase] = "",
    [breakers_Element_earth] = " on earth",
    [breakers_Element_sensitive] = " on sensitive earth",
};

static void print_event(breakers_Event event) {
  breakers_Happening what = event.what;
  bool is_about_fault = what.kind == breakers_Happening_fault_applied ||
                        what.kind == breakers_Happening_fault_repaired ||
                        what.kind == breakers_Happening_fault_went_out;
  const char *name = (is_about_fault ? section_names : device_names)[event.section];
  printf("%8.3f s  %-11s", seconds(event.at), name);

  switch (what.kind) {
  case breakers_Happening_fault_applied: puts("a fault strikes"); break;
  case breakers_Happening_fault_repaired: puts("the fault is repaired"); break;
  case breakers_Happening_fault_went_out: puts("the arc goes out"); break;
  case breakers_Happening_picked_up:
    printf("picks up%s at %" PRId64 " A\n", on_element[what.picked_up.element],
           what.picked_up.amps);
    break;
  case breakers_Happening_dropped_out:
    printf("drops out%s at %.0f%% of its curve\n", on_element[what.dropped_out.element],
           percent(what.dropped_out.progress));
    break;
  case breakers_Happening_tripped:
    printf("trips%s: its curve gives %.3f s, and it remembered %.0f%%\n",
           on_element[what.tripped.element], seconds(what.tripped.timer.curve_time.value),
           percent(what.tripped.timer.head_start));
    break;
  case breakers_Happening_too_soon:
    printf("TOO SOON: it should have waited for the %s\n", device_names[what.too_soon]);
    break;
  case breakers_Happening_blown: puts("is blown"); break;
  case breakers_Happening_locked_out: puts("opens and locks out"); break;
  case breakers_Happening_opened: puts("opens"); break;
  case breakers_Happening_reclosed: printf("makes attempt %" PRId64 "\n", what.reclosed); break;
  case breakers_Happening_reclaimed: puts("has its attempts back"); break;
  case breakers_Happening_opened_by_hand: puts("is opened by hand"); break;
  case breakers_Happening_closed_by_hand: puts("is closed by hand"); break;
  case breakers_Happening_fuse_replaced: puts("is replaced"); break;
  case breakers_Happening_blocked: puts("is blocked"); break;
  case breakers_Happening_unblocked: puts("is unblocked"); break;
  }
}

static void print_outages(const breakers_Simulation *simulation) {
  static const char *const causes[] = {
      [breakers_Cause_fault] = "on the faulted branch",
      [breakers_Cause_switched_off] = "switched off",
      [breakers_Cause_too_soon] = "CUT OFF TOO SOON",
  };

  breakers_OutageList outages = breakers_Simulation_outages(simulation);
  if (outages.size == 0) puts("   Nobody is left dark.");
  for (size_t i = 0; i < outages.size; i++) {
    breakers_Outage outage = outages.data[i];
    printf("   The %s is dark behind the %s: %s.\n", customer_names[outage.customer],
           device_names[outage.cut.device], causes[outage.cut.cause]);
  }
  breakers_drop_OutageList(&outages);
}

static breakers_NothingOrProblem take_step(breakers_Simulation *simulation, const Step *step) {
  switch (step->action) {
  case STRIKE: return breakers_Simulation_apply_fault(simulation, step->section, &step->fault);
  case WAIT: return breakers_Simulation_advance(simulation, step->span);
  case CLOSE: return breakers_Simulation_close_device(simulation, step->section);
  case BLOCK: return breakers_Simulation_block_recloser(simulation, step->section);
  case UNBLOCK: return breakers_Simulation_unblock_recloser(simulation, step->section);
  }
  abort();
}

static void play(const Lesson *lesson) {
  breakers_Simulation simulation = new_substation(lesson->incomer);
  for (size_t i = 0; i < lesson->step_count; i++) must(take_step(&simulation, &lesson->steps[i]));
  must(breakers_Simulation_advance(&simulation, 60 * SECONDS));

  breakers_EventSlice events = breakers_Simulation_events(&simulation);
  for (size_t i = 0; i < events.size; i++) print_event(events.data[i]);
  print_outages(&simulation);
  breakers_drop_Simulation(&simulation);
}

int main(void) {
  for (size_t i = 0; i < COUNT(lessons); i++) {
    printf("%s%zu. %s\n", i == 0 ? "" : "\n", i + 1, lessons[i].title);
    play(&lessons[i]);
  }
}
