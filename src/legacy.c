// Converts between Stet's records and the older module's. The ranges in study.stet fit its int32_t.
// files: legacy
// cc: -Ilegacy legacy/speed_table.c
#include "speed_table.h"
#include "stet.h"

static RowList legacy_rate_table(void) {
  RowList rows = {0};
  for (size_t i = 0; i < st_band_count; i++) {
    stet_push(&rows, (Row){.top = {st_bands[i].top_speed}, .rate = st_bands[i].rate});
  }
  return rows;
}

static st_line line_of(Kmh top_speed, SlopeList sections, LimitList limits) {
  st_section *old_sections = stet_allocate(sections.size * sizeof *old_sections);
  for (size_t i = 0; i < sections.size; i++) {
    Slope section = sections.data[i];
    old_sections[i] = (st_section){.from = section.from, .slope = section.rise.units};
  }

  st_restriction *restrictions = stet_allocate(limits.size * sizeof *restrictions);
  for (size_t i = 0; i < limits.size; i++) {
    Limit limit = limits.data[i];
    restrictions[i] =
      (st_restriction){.from = limit.from, .to = limit.to, .speed = limit.speed.units};
  }

  return (st_line){
    .end = sections.data[sections.size - 1].to,
    .top_speed = top_speed.units,
    .sections = old_sections,
    .section_count = sections.size,
    .restrictions = restrictions,
    .restriction_count = limits.size,
  };
}

static PermittedList legacy_profile(Kmh top_speed, SlopeList sections, LimitList limits) {
  st_line line = line_of(top_speed, sections, limits);
  size_t count = (size_t)line.end + 1;
  st_entry *table = stet_allocate(count * sizeof *table);
  st_build(&line, table);

  Permitted *profile = stet_allocate(count * sizeof *profile);
  for (size_t at = 0; at < count; at++) {
    profile[at].speed.units = table[at].speed;
    if (table[at].cause != ST_TOP_SPEED) profile[at].cause = (IntOrNone){true, table[at].cause};
  }
  return (PermittedList){profile, count};
}
