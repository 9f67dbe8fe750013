// Tests the library as a C program sees it.
#include <pthread.h>
#include <stdio.h>
#include <stdlib.h>
#include <string.h>

#include "reservoir.h"

#define COUNT(array) (sizeof(array) / sizeof *(array))
#define EXPECT(condition) expect(condition, #condition, __LINE__)

static void expect(bool is_true, const char *condition, int line) {
  if (is_true) return;
  fprintf(stderr, "tests.c:%d: failed: %s\n", line, condition);
  exit(1);
}

static const reservoir_AreaRow areas[] = {
  {.volume = 0, .area = 0},
  {.volume = 100000000, .area = 18000000},
  {.volume = 500000000, .area = 52000000},
  {.volume = 2000000000, .area = 120000000},
};

// Makes up a record of wet winters and dry summers, which begins in October 1920.
static reservoir_Inflow *make_record(size_t months) {
  static const int64_t usual[12] = {4, 3, 4, 10, 30, 65, 80, 70, 40, 20, 10, 6};
  reservoir_Inflow *record = malloc(months * sizeof *record);
  EXPECT(record);

  uint64_t seed = 1;
  int64_t wetness = 1000000;
  for (size_t at = 0; at < months; at++) {
    int64_t elapsed = (int64_t)at + 9, month = elapsed % 12;
    if (month == 0) {
      seed = seed * 6364136223846793005u + 1442695040888963407u;
      wetness = 200000 + (int64_t)(seed >> 33) % 1600000;
    }
    record[at] = (reservoir_Inflow){
      .year = 1920 + elapsed / 12, .month = month + 1, .volume = usual[month] * wetness};
  }
  return record;
}

static reservoir_StudyOrRefusal make_study(const reservoir_Inflow *record, size_t months) {
  reservoir_Inputs inputs = {
    .record = {record, months},
    .shares = {{12, 11, 10, 8, 7, 6, 6, 6, 7, 8, 9, 10}},
    .evaporation = {{230, 190, 160, 100, 60, 45, 45, 60, 85, 135, 185, 220}},
    .areas = {areas, COUNT(areas)},
  };
  return reservoir_Study_new(&inputs);
}

// The record is freed before the study is used, since the study has its own copy.
static reservoir_Study sample_study(size_t months) {
  reservoir_Inflow *record = make_record(months);
  reservoir_StudyOrRefusal made = make_study(record, months);
  free(record);
  EXPECT(made.kind == reservoir_StudyOrRefusal_ok);
  return made.ok;
}

// Replays a draw, checks each month's balance, and returns how many months were short.
static int64_t replay(const reservoir_Study *study, size_t months, reservoir_Storage storage,
                      int64_t draw) {
  reservoir_Balance *trace = malloc(months * sizeof *trace);
  EXPECT(trace);
  reservoir_NothingOrRefusal filled =
    reservoir_fill_trace(study, &storage, draw, (reservoir_MutableBalanceSlice){trace, months});
  EXPECT(filled.kind == reservoir_NothingOrRefusal_ok);

  int64_t stored = storage.initial, short_months = 0;
  for (size_t at = 0; at < months; at++) {
    reservoir_Balance month = trace[at];
    EXPECT(month.start == stored);
    EXPECT(month.start + month.inflow == month.supply + month.evaporation + month.spill + month.end);
    EXPECT(0 <= month.end && month.end <= storage.capacity);
    stored = month.end;
    short_months += month.supply < month.demand;
  }
  free(trace);
  return short_months;
}

static void test_a_trace_balances(void) {
  reservoir_Study study = sample_study(1200);
  reservoir_Storage storage = {.capacity = 480000000, .initial = 200000000};
  EXPECT(replay(&study, 1200, storage, 0) == 0);
  EXPECT(replay(&study, 1200, storage, reservoir_max_volume) == 1200);
  reservoir_drop_Study(&study);
}

static void test_a_missing_month_is_refused(void) {
  reservoir_Inflow *record = make_record(24);
  memmove(&record[7], &record[8], 16 * sizeof *record);
  reservoir_StudyOrRefusal made = make_study(record, 23);
  free(record);
  EXPECT(made.kind == reservoir_StudyOrRefusal_failed);
  EXPECT(made.failed.kind == reservoir_Refusal_missing_month && made.failed.missing_month == 7);

  const char *expected = "record[7] isn't the month after the entry before it";
  reservoir_Text message = reservoir_Refusal_message(&made.failed);
  EXPECT(message.size == strlen(expected) && memcmp(message.data, expected, message.size) == 0);
  reservoir_drop_Text(&message);
}

static bool is_refused(reservoir_NothingOrRefusal outcome, int reason) {
  return outcome.kind == reservoir_NothingOrRefusal_failed && outcome.failed.kind == reason;
}

static void test_bad_arguments_do_not_abort(void) {
  reservoir_StudyOrRefusal made = make_study(NULL, 0);
  EXPECT(made.kind == reservoir_StudyOrRefusal_failed);
  EXPECT(made.failed.kind == reservoir_Refusal_empty_record);

  reservoir_Study study = sample_study(12);
  reservoir_MutableBalanceSlice nowhere = {NULL, 0};
  reservoir_Storage huge = {.capacity = INT64_MAX}, empty = {.capacity = 0};
  EXPECT(is_refused(reservoir_fill_trace(&study, &huge, 0, nowhere),
                    reservoir_Refusal_bad_capacity));
  EXPECT(is_refused(reservoir_fill_trace(&study, &empty, INT64_MIN, nowhere),
                    reservoir_Refusal_bad_draw));
  EXPECT(is_refused(reservoir_fill_trace(&study, &empty, 0, nowhere),
                    reservoir_Refusal_wrong_size));
  reservoir_drop_Study(&study);
}

static const reservoir_Storage storages[] = {
  {.capacity = 0, .initial = 0},
  {.capacity = 120000000, .initial = 120000000},
  {.capacity = 480000000, .initial = 480000000},
  {.capacity = 2000000000, .initial = 2000000000},
};
static const reservoir_Reliability targets[] = {
  {.met = 1, .out_of = 1},
  {.met = 995, .out_of = 1000},
  {.met = 9, .out_of = 10},
};

typedef struct {
  const reservoir_Study *study;
  reservoir_Yield table[COUNT(storages) * COUNT(targets)];
} Sweep;

static void *run_sweep(void *argument) {
  Sweep *sweep = argument;
  reservoir_NothingOrRefusal filled = reservoir_fill_yield_table(
    sweep->study, (reservoir_StorageSlice){storages, COUNT(storages)},
    (reservoir_ReliabilitySlice){targets, COUNT(targets)},
    (reservoir_MutableYieldSlice){sweep->table, COUNT(sweep->table)});
  EXPECT(filled.kind == reservoir_NothingOrRefusal_ok);
  return NULL;
}

static bool meets(reservoir_Reliability target, int64_t short_months, int64_t months) {
  return (months - short_months) * target.out_of >= months * target.met;
}

static void test_each_yield_of_a_long_record_is_the_largest_that_meets_its_target(void) {
  enum { MONTHS = 12 * 10000 };
  reservoir_Study study = sample_study(MONTHS);
  Sweep sweep = {.study = &study};
  run_sweep(&sweep);

  for (size_t at = 0; at < COUNT(sweep.table); at++) {
    reservoir_Storage storage = storages[at / COUNT(targets)];
    reservoir_Reliability target = targets[at % COUNT(targets)];
    reservoir_Yield yield = sweep.table[at];
    EXPECT(replay(&study, MONTHS, storage, yield.draw) == yield.short_months);
    EXPECT(meets(target, yield.short_months, MONTHS));
    EXPECT(!meets(target, replay(&study, MONTHS, storage, yield.draw + 1), MONTHS));
  }
  reservoir_drop_Study(&study);
}

static void test_threads_may_share_a_study(void) {
  reservoir_Study study = sample_study(12 * 500);
  Sweep alone = {.study = &study}, together[4];
  run_sweep(&alone);

  pthread_t threads[COUNT(together)];
  for (size_t i = 0; i < COUNT(together); i++) {
    together[i].study = &study;
    EXPECT(pthread_create(&threads[i], NULL, run_sweep, &together[i]) == 0);
  }
  for (size_t i = 0; i < COUNT(together); i++) {
    EXPECT(pthread_join(threads[i], NULL) == 0);
    for (size_t at = 0; at < COUNT(alone.table); at++) {
      EXPECT(together[i].table[at].draw == alone.table[at].draw);
      EXPECT(together[i].table[at].drought.dry_month == alone.table[at].drought.dry_month);
    }
  }
  reservoir_drop_Study(&study);
}

int main(void) {
  test_a_trace_balances();
  test_a_missing_month_is_refused();
  test_bad_arguments_do_not_abort();
  test_each_yield_of_a_long_record_is_the_largest_that_meets_its_target();
  test_threads_may_share_a_study();
  return 0;
}
