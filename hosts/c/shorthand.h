// Shorthand for writing the library's structs as tables.
#ifndef SHORTHAND_H
#define SHORTHAND_H

#include "breakers.h"

#define MS ((breakers_Duration)1000)
#define SECONDS (1000 * MS)
#define COUNT(array) (sizeof(array) / sizeof(array)[0])

#define SOURCE(volts) {.kind = breakers_Feed_source_volts, .source_volts = (volts)}
#define FED_BY(above) {.kind = breakers_Feed_section, .section = (above)}

#define POINTS(array) {.kind = breakers_Curve_points, .points = {(array), COUNT(array), 0}}
#define IEC(name, amps, tms) \
  {.kind = breakers_Curve_iec, \
   .iec = {.shape = breakers_Shape_##name, .pickup_amps = (amps), .multiplier = (tms)}}
// For a curve that's optional, such as an earth element's.
#define SOME(...) {.is_some = true, .value = __VA_ARGS__}

#define FUSE(...) {.kind = breakers_Mechanism_fuse, .fuse = {__VA_ARGS__}}
#define RELAY(...) {.kind = breakers_Mechanism_relay, .relay = {__VA_ARGS__}}
#define RECLOSER(array, ...) \
  {.kind = breakers_Mechanism_recloser, \
   .recloser = {.attempts = {(array), COUNT(array), 0}, __VA_ARGS__}}

#define DEAD_SHORT {.persistence = {.kind = breakers_Persistence_permanent}}
#define ARC(time) {.persistence = {.kind = breakers_Persistence_transient, .transient = (time)}}
#define EARTH_FAULT(ohms) {.resistance_milliohms = (ohms) * 1000, .kind = breakers_FaultKind_earth}
#define EARTH_ARC(ohms, time) \
  {.resistance_milliohms = (ohms) * 1000, .kind = breakers_FaultKind_earth, \
   .persistence = {.kind = breakers_Persistence_transient, .transient = (time)}}

#define NEW_SIMULATION(sections, devices, customers) \
  breakers_Simulation_new((breakers_SectionSlice){(sections), COUNT(sections)}, \
                          (breakers_DeviceSlice){(devices), COUNT(devices)}, \
                          (breakers_IntSlice){(customers), COUNT(customers)})

#endif
