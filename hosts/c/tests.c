// Tests what only a C caller can: the layouts, who owns what, and how a refusal comes back.
#include "shorthand.h"

#include <stdio.h>
#include <stdlib.h>
#include <string.h>

#define CHECK(condition) check((condition), #condition, __LINE__)
#define OK(call) CHECK((call).kind == breakers_NothingOrProblem_ok)
#define REFUSED(call, problem) CHECK(is_refused((call), breakers_Problem_##problem))

static void check(bool holds, const char *condition, int line) {
  if (holds) return;
  fprintf(stderr, "tests.c:%d: failed: %s\n", line, condition);
  exit(1);
}

static bool is_refused(breakers_NothingOrProblem result, int problem) {
  return result.kind == breakers_NothingOrProblem_failed && result.failed.kind == problem;
}

static breakers_Simulation started(breakers_SimulationOrProblem result) {
  CHECK(result.kind == breakers_SimulationOrProblem_ok);
  return result.ok;
}

static size_t count_dark(const breakers_Simulation *simulation) {
  breakers_IntList dark = breakers_Simulation_dark_customers(simulation);
  size_t count = dark.size;
  breakers_drop_IntList(&dark);
  return count;
}

enum { FEEDER, SPUR };

static const breakers_Section sections[] = {
    [FEEDER] = {.feed = SOURCE(11000), .impedance = {.reactance_milliohms = 1000}},
    [SPUR] = {.feed = FED_BY(FEEDER),
              .impedance = {.resistance_milliohms = 3000, .reactance_milliohms = 3000}},
};
static const int64_t customers[] = {FEEDER, SPUR};
static const breakers_Fault dead_short = DEAD_SHORT;

static breakers_Point melting[] = {{.amps = 100, .time = 100 * MS}};
static const breakers_Device spur_fuse = {
    .section = SPUR,
    .mechanism = FUSE(.cooling_time = 10 * SECONDS),
    .curve = POINTS(melting),
    .clearing_time = 10 * MS,
};

static void a_fuse_clears_its_spur(void) {
  breakers_Device devices[] = {
      spur_fuse,
      {.section = FEEDER, .mechanism = RELAY(.reset_time = 0), .curve = IEC(very_inverse, 127, 1)},
  };
  breakers_Simulation simulation = started(NEW_SIMULATION(sections, devices, customers));
  OK(breakers_Simulation_apply_fault(&simulation, SPUR, &dead_short));
  OK(breakers_Simulation_advance(&simulation, 75 * MS));

  // At ten times its pickup, the relay needs 1.5 s.
  breakers_ReadingOrProblem reading = breakers_Simulation_reading(&simulation, FEEDER);
  CHECK(reading.kind == breakers_ReadingOrProblem_ok && reading.ok.amps == 1270);
  CHECK(reading.ok.device.value.progress == breakers_full_progress / 20);
  CHECK(breakers_Simulation_next_event_at(&simulation).value == 100 * MS);

  OK(breakers_Simulation_advance(&simulation, 5 * SECONDS));
  breakers_EventSlice events = breakers_Simulation_events(&simulation);
  CHECK(events.size == 6 && events.data[4].what.kind == breakers_Happening_blown);
  CHECK(events.data[4].at == 110 * MS && events.data[4].section == SPUR);
  CHECK(count_dark(&simulation) == 1);
  breakers_drop_Simulation(&simulation);
}

static void an_earth_fault_trips_a_sensitive_element(void) {
  breakers_Section earthed[] = {sections[FEEDER], sections[SPUR]};
  earthed[FEEDER].earth_return.resistance_milliohms = 20000;
  breakers_Point earth[] = {{.amps = 10, .time = 10 * SECONDS}};
  breakers_Point sensitive[] = {{.amps = 5, .time = 5 * SECONDS}};
  breakers_Device devices[] = {{
      .section = FEEDER,
      .mechanism = RELAY(.earth_curve = SOME(POINTS(earth)),
                         .sensitive_curve = SOME(POINTS(sensitive))),
      .curve = POINTS(melting),
  }};
  breakers_Simulation simulation = started(NEW_SIMULATION(earthed, devices, customers));
  breakers_Fault fallen = EARTH_FAULT(500);
  OK(breakers_Simulation_apply_fault(&simulation, SPUR, &fallen));
  OK(breakers_Simulation_advance(&simulation, 1 * SECONDS));

  breakers_Reading reading = breakers_Simulation_reading(&simulation, FEEDER).ok;
  CHECK(reading.amps == 12 && reading.earth_amps == 12 && reading.device.value.progress == 0);
  CHECK(reading.device.value.earth_progress == breakers_full_progress / 10);
  CHECK(reading.device.value.sensitive_progress == breakers_full_progress / 5);

  OK(breakers_Simulation_advance(&simulation, 4 * SECONDS));
  breakers_EventSlice events = breakers_Simulation_events(&simulation);
  CHECK(events.size == 5 && events.data[3].what.kind == breakers_Happening_tripped);
  CHECK(events.data[3].what.tripped.element == breakers_Element_sensitive);
  CHECK(count_dark(&simulation) == 2);
  breakers_drop_Simulation(&simulation);
}

// Its Z0 is 0.85 ohms and its Z1 is 1 ohm, so (Z0 - Z1) / 3 is negative.
static void a_solidly_earthed_source_feeds_an_earth_fault(void) {
  breakers_Section earthed[] = {
      [FEEDER] = {SOURCE(11000), {0, 1000}, {0, -50}},
      [SPUR] = {FED_BY(FEEDER), {0, 1000}, {0, 0}},
  };
  breakers_Device devices[] = {spur_fuse};
  breakers_Simulation simulation = started(NEW_SIMULATION(earthed, devices, customers));
  breakers_Fault to_earth = EARTH_FAULT(0);
  OK(breakers_Simulation_apply_fault(&simulation, SPUR, &to_earth));
  CHECK(breakers_Simulation_reading(&simulation, SPUR).ok.earth_amps == 3257);
  OK(breakers_Simulation_advance(&simulation, 1 * SECONDS));
  CHECK(count_dark(&simulation) == 1);
  breakers_drop_Simulation(&simulation);
}

static void a_block_cuts_a_dead_time_short(void) {
  breakers_Attempt attempts[] = {{.dead_time = 1 * SECONDS, .curve = POINTS(melting)}};
  breakers_Device devices[] = {{
      .section = FEEDER,
      .mechanism = RECLOSER(attempts, .reclaim_time = 30 * SECONDS),
      .curve = POINTS(melting),
  }};
  breakers_Simulation simulation = started(NEW_SIMULATION(sections, devices, customers));
  OK(breakers_Simulation_apply_fault(&simulation, SPUR, &dead_short));
  OK(breakers_Simulation_advance(&simulation, 500 * MS));
  REFUSED(breakers_Simulation_unblock_recloser(&simulation, FEEDER), not_blocked);
  OK(breakers_Simulation_block_recloser(&simulation, FEEDER));
  REFUSED(breakers_Simulation_block_recloser(&simulation, FEEDER), already_blocked);

  breakers_DeviceReading device = breakers_Simulation_reading(&simulation, FEEDER).ok.device.value;
  CHECK(device.is_blocked && device.position.kind == breakers_Position_locked_out);
  breakers_EventSlice events = breakers_Simulation_events(&simulation);
  CHECK(events.size == 6 && events.data[4].what.kind == breakers_Happening_blocked);
  CHECK(events.data[5].what.kind == breakers_Happening_locked_out);

  OK(breakers_Simulation_unblock_recloser(&simulation, FEEDER));
  CHECK(!breakers_Simulation_reading(&simulation, FEEDER).ok.device.value.is_blocked);
  breakers_drop_Simulation(&simulation);
}

static void the_library_keeps_its_own_copy_of_a_curve(void) {
  breakers_Point *points = malloc(sizeof melting);
  CHECK(points != NULL);
  breakers_Device devices[] = {spur_fuse};
  devices[0].curve.points.data = memcpy(points, melting, sizeof melting);
  breakers_Simulation simulation = started(NEW_SIMULATION(sections, devices, customers));
  points[0].time = breakers_end_of_time;

  OK(breakers_Simulation_apply_fault(&simulation, SPUR, &dead_short));
  CHECK(breakers_Simulation_next_event_at(&simulation).value == 100 * MS);
  free(points);
  breakers_drop_Simulation(&simulation);
}

static void bad_settings_are_refused_with_a_message(void) {
  breakers_Device devices[] = {spur_fuse, spur_fuse};
  breakers_SimulationOrProblem result = NEW_SIMULATION(sections, devices, customers);
  CHECK(result.kind == breakers_SimulationOrProblem_failed);
  CHECK(result.failed.kind == breakers_Problem_two_devices && result.failed.two_devices == SPUR);

  const char *expected = "section 1 has more than one device";
  breakers_Text message = breakers_Problem_message(&result.failed);
  CHECK(message.size == strlen(expected) && memcmp(message.data, expected, message.size) == 0);
  breakers_drop_Text(&message);
}

static void bad_requests_are_refused(void) {
  breakers_Device devices[] = {spur_fuse};
  breakers_Simulation simulation = started(NEW_SIMULATION(sections, devices, customers));
  REFUSED(breakers_Simulation_apply_fault(&simulation, INT64_MIN, &dead_short), no_such_section);
  REFUSED(breakers_Simulation_repair_fault(&simulation, INT64_MAX), no_such_section);
  REFUSED(breakers_Simulation_block_recloser(&simulation, INT64_MAX), no_such_section);
  REFUSED(breakers_Simulation_block_recloser(&simulation, SPUR), no_recloser);
  breakers_Fault negative = {.resistance_milliohms = -1};
  REFUSED(breakers_Simulation_apply_fault(&simulation, SPUR, &negative), negative_fault_resistance);
  REFUSED(breakers_Simulation_advance(&simulation, -1), bad_span);
  REFUSED(breakers_Simulation_advance(&simulation, breakers_end_of_time), bad_span);
  CHECK(breakers_Simulation_events(&simulation).size == 0);
  CHECK(breakers_Simulation_clock(&simulation) == 0);
  breakers_drop_Simulation(&simulation);
}

int main(void) {
  a_fuse_clears_its_spur();
  an_earth_fault_trips_a_sensitive_element();
  a_solidly_earthed_source_feeds_an_earth_fault();
  a_block_cuts_a_dead_time_short();
  the_library_keeps_its_own_copy_of_a_curve();
  bad_settings_are_refused_with_a_message();
  bad_requests_are_refused();
}
