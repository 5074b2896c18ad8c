/* The older permitted speed module, kept as the baseline for the comparison.
 *
 * It assumes one slope for each track section, treats the train as a point whose brakes act at
 * once, and rounds to the nearest value. Those are what the study measures, so don't mend them.
 *
 * Positions are in metres, speeds in 0.1 km/h, slopes in 0.1 per mille and rates in mm/s^2. */
#ifndef SPEED_TABLE_H
#define SPEED_TABLE_H

#include <stddef.h>
#include <stdint.h>

#define ST_TOP_SPEED (-1) /* The cause where no restriction governs. */

typedef struct { int32_t top_speed, rate; } st_band;
typedef struct { int32_t from, slope; } st_section;
typedef struct { int32_t from, to, speed; } st_restriction;
typedef struct { int32_t speed, cause; } st_entry;

typedef struct {
  int32_t end, top_speed;
  const st_section *sections; /* In order, and the first is from 0. */
  size_t section_count;
  const st_restriction *restrictions;
  size_t restriction_count;
} st_line;

extern const st_band st_bands[];
extern const size_t st_band_count;

/* Fills in an entry for each metre from 0 to line->end, including both. */
void st_build(const st_line *line, st_entry *table);

#endif
