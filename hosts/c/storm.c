// Plays a storm over a network far larger than any diagram, with a fault on every feeder at once.
// Its argument is the number of feeders, each of which is 1,000 sections long. With `earth` after
// that, the faults are to earth.
#include "shorthand.h"

#include <assert.h>
#include <stdio.h>
#include <stdlib.h>
#include <string.h>

enum { FEEDER_LENGTH = 1000, FUSE_SPACING = 100 };

static breakers_Point fast[] = {{100, 40 * MS}};
static breakers_Point slow[] = {{100, 20 * SECONDS}};
static breakers_Point sensitive[] = {{5, 30 * SECONDS}};
static breakers_Attempt attempts[] = {{.dead_time = 1 * SECONDS, .curve = POINTS(fast)},
                                      {.dead_time = 2 * SECONDS, .curve = POINTS(slow)}};
static breakers_Point melting[FEEDER_LENGTH][1];

// A recloser heads each feeder, and its fuses get faster toward the far end.
static breakers_Device device_on(int64_t section, int64_t along) {
  breakers_Mechanism recloser =
      RECLOSER(attempts, .reclaim_time = 30 * SECONDS, .earth_curve = SOME(POINTS(slow)),
               .sensitive_curve = SOME(POINTS(sensitive)));
  if (along == 0) return (breakers_Device){section, recloser, POINTS(fast), 40 * MS};
  melting[along][0] = (breakers_Point){100, (FEEDER_LENGTH - along) * 3 * MS};
  return (breakers_Device){
      section, FUSE(.cooling_time = 15 * SECONDS), POINTS(melting[along]), 10 * MS};
}

static breakers_Simulation new_network(size_t feeders) {
  size_t size = 1 + feeders * FEEDER_LENGTH, device_count = 0;
  breakers_Section *sections = calloc(size, sizeof *sections);
  breakers_Device *devices = calloc(size, sizeof *devices);
  int64_t *customers = calloc(size, sizeof *customers);
  assert(sections && devices && customers);

  sections[0] = (breakers_Section){SOURCE(22000), {0, 10}, {0, 0}};
  for (size_t at = 1; at < size; at++) {
    size_t along = (at - 1) % FEEDER_LENGTH;
    sections[at] = (breakers_Section){FED_BY(along == 0 ? 0 : at - 1), {10, 10}, {10, 10}};
    customers[at] = at;
    if (along % FUSE_SPACING == 0) devices[device_count++] = device_on(at, along);
  }

  breakers_SimulationOrProblem result = breakers_Simulation_new(
      (breakers_SectionSlice){sections, size}, (breakers_DeviceSlice){devices, device_count},
      (breakers_IntSlice){customers, size});
  assert(result.kind == breakers_SimulationOrProblem_ok);
  free(sections);
  free(devices);
  free(customers);
  return result.ok;
}

static void must(breakers_NothingOrProblem result) {
  assert(result.kind == breakers_NothingOrProblem_ok);
}

int main(int argc, char **argv) {
  assert(argc == 2 || (argc == 3 && strcmp(argv[2], "earth") == 0));
  size_t feeders = strtoul(argv[1], NULL, 10);
  breakers_Simulation simulation = new_network(feeders);
  breakers_Fault fault = DEAD_SHORT;
  if (argc == 3) fault.kind = breakers_FaultKind_earth;
  for (size_t feeder = 1; feeder <= feeders; feeder++) {
    must(breakers_Simulation_apply_fault(&simulation, feeder * FEEDER_LENGTH, &fault));
    must(breakers_Simulation_advance(&simulation, 1 * MS));
  }
  must(breakers_Simulation_advance(&simulation, 60 * SECONDS));

  // Only the last fuse on each feeder has blown.
  breakers_OutageList outages = breakers_Simulation_outages(&simulation);
  assert(outages.size == feeders * FUSE_SPACING);
  for (size_t i = 0; i < outages.size; i++) {
    assert(outages.data[i].cut.cause == breakers_Cause_fault);
  }

  printf("%zu events, %zu dark\n", breakers_Simulation_events(&simulation).size, outages.size);
  breakers_drop_OutageList(&outages);
  breakers_drop_Simulation(&simulation);
}
