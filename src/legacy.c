// Converts between Stet's records and the older module's. The ranges in study.stet fit its int32_t.
// files: legacy
// cc: -Ilegacy legacy/speed_table.c
#include "speed_table.h"
#include "stet.h"

static RowList legacy_rate_table(void) {
  RowList rows = {0};
  for (size_t i = 0; i < st_band_count; i++) {
    stet_push(&rows, (Row){.top = {st_bands[i].top_speed}, .rate = st_bands[i].rate});
  }
  return rows;
}

static st_line line_of(Study study) {
  st_section *sections = stet_allocate(study.sections.size * sizeof *sections);
  for (size_t i = 0; i < study.sections.size; i++) {
    Slope section = study.sections.data[i];
    sections[i] = (st_section){.from = section.from, .slope = section.rise.units};
  }

  // These are in the order of causes_of. The module's train is a point, so a station's
  // stop changes nothing beyond it.
  size_t count = study.stations.size + study.restrictions.size;
  st_restriction *restrictions = stet_allocate(count * sizeof *restrictions);
  for (size_t i = 0; i < study.stations.size; i++) {
    Station station = study.stations.data[i];
    restrictions[i] = (st_restriction){.from = station.at, .to = station.at, .speed = 0};
  }

  for (size_t i = 0; i < study.restrictions.size; i++) {
    Restriction given = study.restrictions.data[i];
    restrictions[study.stations.size + i] =
      (st_restriction){.from = given.from, .to = given.to, .speed = given.speed.units};
  }

  return (st_line){
    .end = study.sections.data[study.sections.size - 1].to,
    .top_speed = study.train.top_speed.units,
    .sections = sections,
    .section_count = study.sections.size,
    .restrictions = restrictions,
    .restriction_count = count,
  };
}

static PermittedList legacy_profile(Study study) {
  st_line line = line_of(study);
  size_t count = (size_t)line.end + 1;
  st_entry *table = stet_allocate(count * sizeof *table);
  st_build(&line, table);

  Permitted *profile = stet_allocate(count * sizeof *profile);
  for (size_t at = 0; at < count; at++) {
    profile[at].speed.units = table[at].speed;
    if (table[at].cause != ST_TOP_SPEED) profile[at].cause = (IntOrNone){true, table[at].cause};
  }
  return (PermittedList){profile, count};
}
