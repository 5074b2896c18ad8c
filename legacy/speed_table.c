#include "speed_table.h"

const st_band st_bands[] = {{300, 1100}, {500, 1000}, {700, 900}, {900, 800}, {1200, 700}};
const size_t st_band_count = sizeof st_bands / sizeof *st_bands;

static int32_t divide_nearest(int32_t n, int32_t d) {
  return (n < 0 ? n - d / 2 : n + d / 2) / d;
}

static int32_t root_nearest(int32_t square) {
  int32_t root = 0;
  for (int32_t bit = 1 << 14; bit > 0; bit >>= 1) {
    if ((root + bit) * (root + bit) <= square) root += bit;
  }
  return square - root * root > root ? root + 1 : root;
}

static int32_t look_up_rate(int32_t speed) {
  size_t band = 0;
  while (band + 1 < st_band_count && speed > st_bands[band].top_speed) band++;
  return st_bands[band].rate;
}

/* How far the square of the speed falls in a metre. 1 m/s is 36 units, so 2a is 2.592 per mm/s^2. */
static int32_t loss_per_metre(int32_t speed, int32_t slope) {
  int32_t deceleration = look_up_rate(speed) + divide_nearest(slope * 981, 1000);
  return divide_nearest(deceleration * 2592, 1000);
}

static void fill_limits(const st_line *line, st_entry *table) {
  for (int32_t at = 0; at <= line->end; at++) table[at] = (st_entry){line->top_speed, ST_TOP_SPEED};

  for (size_t i = 0; i < line->restriction_count; i++) {
    st_restriction limit = line->restrictions[i];
    for (int32_t at = limit.from; at <= limit.to && at <= line->end; at++) {
      if (limit.speed < table[at].speed) table[at] = (st_entry){limit.speed, (int32_t)i};
    }
  }
}

void st_build(const st_line *line, st_entry *table) {
  fill_limits(line, table);

  size_t section = line->section_count - 1;
  int32_t square = table[line->end].speed * table[line->end].speed;
  for (int32_t at = line->end - 1; at >= 0; at--) {
    while (line->sections[section].from > at) section--;

    st_entry ahead = table[at + 1];
    square += loss_per_metre(ahead.speed, line->sections[section].slope);
    if (square < 0) square = 0;

    int32_t limit_square = table[at].speed * table[at].speed;
    if (square < limit_square) {
      table[at] = (st_entry){root_nearest(square), ahead.cause};
    } else {
      square = limit_square;
    }
  }
}
