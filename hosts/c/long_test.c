// Makes very long walks, with ids in several orders, and compares two of them. Each test takes about
// a second, and would take far longer than its alarm allows if a request's time grew with the ids
// before it, or a row's with the number of rows.
#define _POSIX_C_SOURCE 200809L
#include <stdio.h>
#include <stdlib.h>
#include <unistd.h>
#include "racktables.h"

#define EXPECT(condition) \
  ((condition) ? (void)0 : (fprintf(stderr, "line %d failed: %s\n", __LINE__, #condition), exit(1)))

enum { COUNT = 500000, ALARM_SECONDS = 40 };

static uint8_t ask(racktables_Walk *walk, uint32_t id) {
  racktables_Step step = racktables_Walk_next_request(walk, (int32_t)id);
  uint8_t kind = step.kind;
  racktables_drop_Step(&step);
  return kind;
}

// Answers with a counter at 1.3.1.ROW, for a row that takes three bytes.
static uint8_t answer(racktables_Walk *walk, uint32_t id, uint32_t row, uint8_t count) {
  uint8_t reply[] = {
    0x30, 0x23, 2, 1, 1, 4, 2, 'r', 'o', 0xa2, 0x1a, 2, 4, id >> 24, id >> 16, id >> 8, id, 2, 1, 0, 2, 1, 0,
    0x30, 0x0c, 0x30, 0x0a, 6, 5, 0x2b, 1, 0x80 | row >> 14, 0x80 | row >> 7, row & 0x7f, 0x41, 1, count,
  };
  return racktables_Walk_receive(walk, (racktables_Bytes){reply, sizeof reply}).kind;
}

static racktables_WalkOrSetupError start(void) {
  racktables_Settings settings = {racktables_Version_v2c, {(uint8_t *)"ro", 2, 0}, 1};
  racktables_KeyField key = {.kind = racktables_KeyField_number};
  racktables_U32List column = {(uint32_t[]){1, 3, 1}, 3, 0};
  racktables_WalkOrSetupError made =
    racktables_Walk_new(&settings, &(racktables_Layout){.key = {&key, 1, 0}, .columns = {&column, 1, 0}});
  EXPECT(made.kind == racktables_WalkOrSetupError_ok);
  return made;
}

static void test_ids_that_are_apart_by(uint32_t stride) {
  alarm(ALARM_SECONDS);
  racktables_WalkOrSetupError made = start();

  // Half of the requests get no answer, and then each of the rest gets a row.
  for (uint32_t n = 0; n < 2 * COUNT; n++) {
    EXPECT(ask(&made.ok, n * stride) == racktables_Step_send);
    if (n >= COUNT) EXPECT(answer(&made.ok, n * stride, n, 1) == racktables_Receipt_accepted);
  }

  for (uint32_t n = 0; n < 2 * COUNT; n++) EXPECT(ask(&made.ok, n * stride) == racktables_Step_used_id);

  racktables_Table table = racktables_Walk_table(&made.ok);
  EXPECT(table.rows.size == COUNT);
  racktables_drop_Table(&table);
  racktables_drop_Walk(&made.ok);
}

// A walk that has read every so many rows, each with the same count.
static racktables_Walk walk_rows(uint32_t stride, uint8_t count) {
  racktables_WalkOrSetupError made = start();
  for (uint32_t n = 0; n < COUNT; n++) {
    EXPECT(ask(&made.ok, n) == racktables_Step_send);
    EXPECT(answer(&made.ok, n, COUNT + n * stride, count) == racktables_Receipt_accepted);
  }
  return made.ok;
}

static void test_comparing_long_polls(void) {
  alarm(ALARM_SECONDS);
  racktables_Walk earlier = walk_rows(2, 1), later = walk_rows(3, 51);
  racktables_Role role = {.kind = racktables_Role_counter, .counter = 1000};
  racktables_ComparisonOrCompareError result = racktables_compare_polls(
    &earlier, &(racktables_Timing){0, 500, 100000}, &later, &(racktables_Timing){10000, 10500, 101000},
    (racktables_RoleSlice){&role, 1});
  EXPECT(result.kind == racktables_ComparisonOrCompareError_ok && result.ok.rows.size == COUNT);

  // The earlier walk has every other one of these rows, and stopped two thirds of the way down.
  for (uint32_t n = 0; n < COUNT; n++) {
    racktables_Change change = result.ok.rows.data[n].cells.data[0].change;
    if (3 * n > 2 * (COUNT - 1)) EXPECT(change.kind == racktables_Change_unread);
    else if (n % 2 == 1) EXPECT(change.kind == racktables_Change_missing);
    else EXPECT(change.kind == racktables_Change_increase && change.increase == 50);
  }

  racktables_drop_Comparison(&result.ok);
  racktables_drop_Walk(&earlier);
  racktables_drop_Walk(&later);
}

int main(void) {
  test_ids_that_are_apart_by(1);
  test_ids_that_are_apart_by(UINT32_MAX);  // They count down.
  test_ids_that_are_apart_by(4096);        // Their low bits are all the same.
  test_ids_that_are_apart_by(2654435761);  // They're scattered.
  test_comparing_long_polls();
}
