// Tests the library as a C program sees it.
#include <pthread.h>
#include <stdio.h>
#include <stdlib.h>
#include <string.h>
#include <time.h>

#include "reservoir.h"

#define COUNT(array) (sizeof(array) / sizeof *(array))
#define EXPECT(condition) expect(condition, #condition, __LINE__)

static void expect(bool is_true, const char *condition, int line) {
  if (is_true) return;
  fprintf(stderr, "tests.c:%d: failed: %s\n", line, condition);
  exit(1);
}

static const reservoir_AreaRow areas[] = {
  {.volume = 0, .area = 0},
  {.volume = 100000000, .area = 18000000},
  {.volume = 500000000, .area = 52000000},
  {.volume = 2000000000, .area = 120000000},
};

static const int64_t depths[12] = {230, 190, 160, 100, 60, 45, 45, 60, 85, 135, 185, 220};

// The calendar month that each record begins in, where January is 0.
enum { OCTOBER = 9 };

// The tests of water years begin them in May, which leaves seven months before the first.
static const reservoir_IntOrNone from_may = {.is_some = true, .value = 5};
enum { OPENING = 7 };

// How a study treats its record.
typedef struct {
  bool is_run_once;
  reservoir_IntOrNone water_year_start;
} Options;

static const Options repeated = {.is_run_once = false}, once = {.is_run_once = true};

// A study of a made-up record, with what a test has to know about it.
typedef struct {
  reservoir_Study study;
  size_t months;
  bool is_run_once;
} Sample;

// Makes up a record of wet winters and dry summers, which begins in October 1920.
static reservoir_Inflow *make_record(size_t months) {
  static const int64_t usual[12] = {4, 3, 4, 10, 30, 65, 80, 70, 40, 20, 10, 6};
  reservoir_Inflow *record = malloc(months * sizeof *record);
  EXPECT(record);

  uint64_t seed = 1;
  int64_t wetness = 1000000;
  for (size_t at = 0; at < months; at++) {
    int64_t elapsed = (int64_t)at + OCTOBER, month = elapsed % 12;
    if (month == 0) {
      seed = seed * 6364136223846793005u + 1442695040888963407u;
      wetness = 200000 + (int64_t)(seed >> 33) % 1600000;
    }
    record[at] = (reservoir_Inflow){
      .year = 1920 + elapsed / 12, .month = month + 1, .volume = usual[month] * wetness};
  }
  return record;
}

static reservoir_StudyOrRefusal make_study(const reservoir_Inflow *record, size_t months,
                                           Options options) {
  reservoir_Inputs inputs = {
    .record = {record, months},
    .shares = {{12, 11, 10, 8, 7, 6, 6, 6, 7, 8, 9, 10}},
    .areas = {areas, COUNT(areas)},
    .is_run_once = options.is_run_once,
    .water_year_start = options.water_year_start,
  };
  memcpy(&inputs.evaporation, depths, sizeof depths);
  return reservoir_Study_new(&inputs);
}

// The record is freed before the study is used, since the study has its own copy.
static Sample make_sample(size_t months, Options options) {
  reservoir_Inflow *record = make_record(months);
  reservoir_StudyOrRefusal made = make_study(record, months, options);
  free(record);
  EXPECT(made.kind == reservoir_StudyOrRefusal_ok);
  return (Sample){.study = made.ok, .months = months, .is_run_once = options.is_run_once};
}

// The depth times the area, rounded up. This lake has no shelf, so the loss is never cut.
static int64_t loss_at(int64_t stored, int64_t depth) {
  size_t upper = 1;
  while (areas[upper].volume < stored) upper++;
  reservoir_AreaRow a = areas[upper - 1], b = areas[upper];
  __int128 weighted = a.area * (b.volume - stored) + b.area * (stored - a.volume);
  int64_t divisor = 1000 * (b.volume - a.volume);
  return (int64_t)((weighted * depth + divisor - 1) / divisor);
}

// Replays a draw, and checks each month's balance and evaporation. The caller frees the trace.
static reservoir_Balance *checked_trace(const Sample *sample, reservoir_Storage storage,
                                        int64_t draw) {
  size_t months = sample->months;
  reservoir_Balance *trace = malloc(months * sizeof *trace);
  EXPECT(trace);
  reservoir_NothingOrRefusal filled = reservoir_fill_trace(
    &sample->study, &storage, draw, (reservoir_MutableBalanceSlice){trace, months});
  EXPECT(filled.kind == reservoir_NothingOrRefusal_ok);

  // Only a run that ends where it began can be lower than the first.
  bool repeats = !sample->is_run_once;
  int64_t stored = trace[0].start, end = trace[months - 1].end;
  EXPECT(stored == storage.initial || (repeats && stored < storage.initial && stored == end));
  EXPECT(!repeats || stored <= end);

  for (size_t at = 0; at < months; at++) {
    reservoir_Balance month = trace[at];
    EXPECT(month.start == stored);
    EXPECT(month.start + month.inflow == month.supply + month.evaporation + month.spill + month.end);
    EXPECT(0 <= month.end && month.end <= storage.capacity);

    int64_t loss = loss_at(stored, depths[(at + OCTOBER) % 12]), water = stored + month.inflow;
    EXPECT(month.evaporation == (loss < water ? loss : water));
    stored = month.end;
  }
  return trace;
}

// Returns how many months are short with this draw.
static int64_t replay(const Sample *sample, reservoir_Storage storage, int64_t draw) {
  reservoir_Balance *trace = checked_trace(sample, storage, draw);
  int64_t short_months = 0;
  for (size_t at = 0; at < sample->months; at++) {
    short_months += trace[at].supply < trace[at].demand;
  }
  free(trace);
  return short_months;
}

// Returns the drought with the most unmet demand at this draw, or the first to begin if some tie.
static reservoir_Drought worst_drought(const Sample *sample, reservoir_Storage storage,
                                       int64_t draw) {
  size_t months = sample->months;
  reservoir_Balance *trace = checked_trace(sample, storage, draw);
  bool fills = false;
  for (size_t at = 0; at < months; at++) fills |= trace[at].end == storage.capacity;
  bool is_joined = !sample->is_run_once && fills && trace[months - 1].end == trace[0].start;

  reservoir_Drought worst = {0};
  int64_t most = 0;
  for (size_t first = 0; first < months; first++) {
    if (trace[first].start < storage.capacity && (first > 0 || is_joined)) continue;

    size_t last = first, dry = first;
    while ((is_joined || last < months - 1) && trace[last % months].end < storage.capacity) last++;

    int64_t unmet = 0;
    for (size_t at = first; at <= last; at++) {
      if (unmet == 0) dry = at;
      unmet += trace[at % months].demand - trace[at % months].supply;
    }
    if (unmet > most) {
      most = unmet;
      worst = (reservoir_Drought){.first_month = (int64_t)first,
                                  .dry_month = (int64_t)(dry % months),
                                  .last_month = (int64_t)(last % months),
                                  .has_refilled = trace[last % months].end == storage.capacity,
                                  .crosses_end = last >= months};
    }
  }
  free(trace);
  EXPECT(most > 0);
  return worst;
}

static bool is_same_drought(reservoir_Drought a, reservoir_Drought b) {
  return a.first_month == b.first_month && a.dry_month == b.dry_month &&
         a.last_month == b.last_month && a.has_refilled == b.has_refilled &&
         a.crosses_end == b.crosses_end;
}

static void test_a_trace_balances(Options options) {
  Sample sample = make_sample(1200, options);
  reservoir_Storage storage = {.capacity = 480000000, .initial = 200000000};
  EXPECT(replay(&sample, storage, 0) == 0);
  EXPECT(replay(&sample, storage, reservoir_max_volume) == 1200);
  reservoir_drop_Study(&sample.study);
}

static void test_a_missing_month_is_refused(Options options) {
  reservoir_Inflow *record = make_record(24);
  memmove(&record[7], &record[8], 16 * sizeof *record);
  reservoir_StudyOrRefusal made = make_study(record, 23, options);
  free(record);
  EXPECT(made.kind == reservoir_StudyOrRefusal_failed);
  EXPECT(made.failed.kind == reservoir_Refusal_missing_month && made.failed.missing_month == 7);

  const char *expected = "record[7] isn't the month after the entry before it";
  reservoir_Text message = reservoir_Refusal_message(&made.failed);
  EXPECT(message.size == strlen(expected) && memcmp(message.data, expected, message.size) == 0);
  reservoir_drop_Text(&message);
}

static void test_only_whole_years_repeat(Options options) {
  reservoir_Inflow *record = make_record(23);
  reservoir_StudyOrRefusal made = make_study(record, 23, options);
  free(record);
  if (options.is_run_once) {
    EXPECT(made.kind == reservoir_StudyOrRefusal_ok);
    reservoir_drop_Study(&made.ok);
  } else {
    EXPECT(made.kind == reservoir_StudyOrRefusal_failed);
    EXPECT(made.failed.kind == reservoir_Refusal_partial_year);
  }
}

static bool is_refused(reservoir_NothingOrRefusal outcome, int reason) {
  return outcome.kind == reservoir_NothingOrRefusal_failed && outcome.failed.kind == reason;
}

static void test_bad_arguments_do_not_abort(Options options) {
  reservoir_StudyOrRefusal made = make_study(NULL, 0, options);
  EXPECT(made.kind == reservoir_StudyOrRefusal_failed);
  EXPECT(made.failed.kind == reservoir_Refusal_empty_record);

  Sample sample = make_sample(12, options);
  reservoir_MutableBalanceSlice nowhere = {NULL, 0};
  reservoir_Storage huge = {.capacity = INT64_MAX}, empty = {.capacity = 0};
  EXPECT(is_refused(reservoir_fill_trace(&sample.study, &huge, 0, nowhere),
                    reservoir_Refusal_bad_capacity));
  EXPECT(is_refused(reservoir_fill_trace(&sample.study, &empty, INT64_MIN, nowhere),
                    reservoir_Refusal_bad_draw));
  EXPECT(is_refused(reservoir_fill_trace(&sample.study, &empty, 0, nowhere),
                    reservoir_Refusal_wrong_size));
  reservoir_drop_Study(&sample.study);
}

static void test_a_refused_table_names_the_storage_and_is_left_alone(Options options) {
  Sample sample = make_sample(24, options);
  reservoir_Storage second_overfull[] = {
    {.capacity = 9, .initial = 9},
    {.capacity = 9, .initial = 10},
  };
  reservoir_Reliability firm = {.met = 1, .out_of = 1};
  reservoir_Yield table[] = {{.draw = -1}, {.draw = -1}};
  reservoir_NothingOrRefusal filled = reservoir_fill_yield_table(
    &sample.study, (reservoir_StorageSlice){second_overfull, 2},
    (reservoir_ReliabilitySlice){&firm, 1}, (reservoir_MutableYieldSlice){table, 2});
  EXPECT(is_refused(filled, reservoir_Refusal_bad_initial) && filled.failed.bad_initial == 1);
  EXPECT(table[0].draw == -1 && table[1].draw == -1);
  reservoir_drop_Study(&sample.study);
}

static const reservoir_Storage storages[] = {
  {.capacity = 0, .initial = 0},
  {.capacity = 120000000, .initial = 120000000},
  {.capacity = 480000000, .initial = 480000000},
  {.capacity = 2000000000, .initial = 2000000000},
};
static const reservoir_Reliability targets[] = {
  {.met = 1, .out_of = 1},
  {.met = 995, .out_of = 1000},
  {.met = 9, .out_of = 10},
};

typedef struct {
  const reservoir_Study *study;
  reservoir_Yield table[COUNT(storages) * COUNT(targets)];
} Sweep;

static void *run_sweep(void *argument) {
  Sweep *sweep = argument;
  reservoir_NothingOrRefusal filled = reservoir_fill_yield_table(
    sweep->study, (reservoir_StorageSlice){storages, COUNT(storages)},
    (reservoir_ReliabilitySlice){targets, COUNT(targets)},
    (reservoir_MutableYieldSlice){sweep->table, COUNT(sweep->table)});
  EXPECT(filled.kind == reservoir_NothingOrRefusal_ok);
  return NULL;
}

static bool meets(reservoir_Reliability target, int64_t short_months, int64_t months) {
  return (months - short_months) * target.out_of >= months * target.met;
}

static void test_each_yield_of_a_long_record_is_the_largest_for_its_target(Options options) {
  enum { MONTHS = 12 * 10000 };
  Sample sample = make_sample(MONTHS, options);
  Sweep sweep = {.study = &sample.study};
  run_sweep(&sweep);

  for (size_t at = 0; at < COUNT(sweep.table); at++) {
    reservoir_Storage storage = storages[at / COUNT(targets)];
    reservoir_Reliability target = targets[at % COUNT(targets)];
    reservoir_Yield yield = sweep.table[at];
    EXPECT(yield.rounded_draw == yield.draw);
    EXPECT(replay(&sample, storage, yield.draw) == yield.short_months);
    EXPECT(meets(target, yield.short_months, MONTHS));
    EXPECT(!meets(target, replay(&sample, storage, yield.draw + 1), MONTHS));
    EXPECT(is_same_drought(yield.drought, worst_drought(&sample, storage, yield.draw + 1)));
  }
  reservoir_drop_Study(&sample.study);
}

// Fills one entry, which begins as rubbish, as it may in a caller's own array.
static reservoir_Yield find_yield(const reservoir_Study *study, reservoir_Storage storage,
                                  reservoir_Reliability target) {
  reservoir_Yield yield;
  memset(&yield, 0xAA, sizeof yield);
  reservoir_NothingOrRefusal filled = reservoir_fill_yield_table(
    study, (reservoir_StorageSlice){&storage, 1}, (reservoir_ReliabilitySlice){&target, 1},
    (reservoir_MutableYieldSlice){&yield, 1});
  EXPECT(filled.kind == reservoir_NothingOrRefusal_ok);
  return yield;
}

typedef struct {
  int64_t short_months, short_years, whole_years;
  reservoir_WorstYear worst;
} Shortages;

static bool is_same_year(reservoir_WaterYear a, reservoir_WaterYear b) {
  return a.first_month == b.first_month && a.months == b.months && a.demand == b.demand &&
         a.supply == b.supply && a.short_months == b.short_months && a.joins_ends == b.joins_ends;
}

static bool is_same_worst_year(reservoir_WorstYear a, reservoir_WorstYear b) {
  return a.first_month == b.first_month && a.shortfall == b.shortfall &&
         a.joins_ends == b.joins_ends;
}

// Replays a draw by water year from May, and checks each year against the months of the trace.
static Shortages replay_years(const Sample *sample, reservoir_Storage storage, int64_t draw) {
  size_t months = sample->months, count = (size_t)reservoir_count_water_years(&sample->study);
  reservoir_WaterYear *years = malloc(count * sizeof *years);
  EXPECT(years);
  memset(years, 0xAA, count * sizeof *years);
  reservoir_NothingOrRefusal filled = reservoir_fill_water_years(
    &sample->study, &storage, draw, (reservoir_MutableWaterYearSlice){years, count});
  EXPECT(filled.kind == reservoir_NothingOrRefusal_ok);

  reservoir_Balance *trace = checked_trace(sample, storage, draw);
  size_t at = sample->is_run_once ? 0 : OPENING, end = at + months;
  Shortages found = {0};
  for (size_t year = 0; year < count; year++) {
    EXPECT(at < end);
    reservoir_WaterYear sum = {.first_month = (int64_t)at};
    do {
      reservoir_Balance month = trace[at++ % months];
      sum.months++;
      sum.demand += month.demand;
      sum.supply += month.supply;
      sum.short_months += month.supply < month.demand;
    } while (at < end && at % 12 != OPENING);
    sum.joins_ends = at > months;
    EXPECT(is_same_year(years[year], sum));

    found.short_months += sum.short_months;
    found.short_years += sum.short_months > 0;
    found.whole_years += sum.months == 12;
    if (sum.demand - sum.supply > found.worst.shortfall) {
      found.worst = (reservoir_WorstYear){.first_month = sum.first_month,
                                          .shortfall = sum.demand - sum.supply,
                                          .joins_ends = sum.joins_ends};
    }
  }
  EXPECT(at == end);
  free(trace);
  free(years);
  return found;
}

static bool keeps_count(reservoir_Reliability target, Shortages found, int64_t months) {
  return target.counts_years ? meets(target, found.short_years, found.whole_years)
                             : meets(target, found.short_months, months);
}

static bool keeps_limit(reservoir_Reliability target, Shortages found) {
  return !target.limit.is_some || found.worst.shortfall <= target.limit.value;
}

static const reservoir_Reliability yearly_or_limited[] = {
  {.met = 98, .out_of = 100, .counts_years = true},
  {.met = 9, .out_of = 10, .counts_years = true, .limit = {.is_some = true, .value = 50000000}},
  {.met = 9, .out_of = 10, .limit = {.is_some = true, .value = 150000000}},
};

static void test_a_long_record_keeps_its_yearly_targets_and_limits(Options options) {
  enum { MONTHS = 12 * 10000 };
  options.water_year_start = from_may;
  Sample sample = make_sample(MONTHS, options);

  for (size_t at = 0; at < COUNT(storages) * COUNT(yearly_or_limited); at++) {
    reservoir_Storage storage = storages[at / COUNT(yearly_or_limited)];
    reservoir_Reliability target = yearly_or_limited[at % COUNT(yearly_or_limited)];
    reservoir_Yield yield = find_yield(&sample.study, storage, target);

    Shortages found = replay_years(&sample, storage, yield.draw);
    EXPECT(keeps_count(target, found, MONTHS) && keeps_limit(target, found));
    EXPECT(yield.short_months == found.short_months && yield.short_years == found.short_years);
    EXPECT(yield.worst_year.is_some == (found.short_years > 0));
    EXPECT(!yield.worst_year.is_some || is_same_worst_year(yield.worst_year.value, found.worst));

    Shortages above = replay_years(&sample, storage, yield.draw + 1);
    EXPECT(yield.is_stopped_by_count == !keeps_count(target, above, MONTHS));
    EXPECT(yield.is_stopped_by_limit == !keeps_limit(target, above));
    EXPECT(yield.is_stopped_by_count || yield.is_stopped_by_limit);
  }
  reservoir_drop_Study(&sample.study);
}

static void test_a_long_record_keeps_its_targets_at_their_rounded_yields(Options options) {
  enum { MONTHS = 12 * 10000 };
  options.water_year_start = from_may;
  Sample sample = make_sample(MONTHS, options);

  const int64_t steps[COUNT(yearly_or_limited)] = {7, 1000000, 50000000};
  for (size_t at = 0; at < COUNT(steps); at++) {
    reservoir_Reliability target = yearly_or_limited[at];
    target.step = (reservoir_IntOrNone){.is_some = true, .value = steps[at]};
    reservoir_Yield yield = find_yield(&sample.study, storages[2], target);
    EXPECT(yield.draw == find_yield(&sample.study, storages[2], yearly_or_limited[at]).draw);
    EXPECT(yield.rounded_draw == yield.draw / steps[at] * steps[at]);

    Shortages found = replay_years(&sample, storages[2], yield.rounded_draw);
    EXPECT(keeps_count(target, found, MONTHS) && keeps_limit(target, found));
  }
  reservoir_drop_Study(&sample.study);
}

static void test_a_step_of_0_is_not_taken_for_none(Options options) {
  Sample sample = make_sample(24, options);
  reservoir_Reliability second_is_0[] = {
    {.met = 1, .out_of = 1, .step = {.is_some = false, .value = 0}},
    {.met = 1, .out_of = 1, .step = {.is_some = true, .value = 0}},
  };
  reservoir_Yield table[] = {{.rounded_draw = -1}, {.rounded_draw = -1}};
  reservoir_NothingOrRefusal filled = reservoir_fill_yield_table(
    &sample.study, (reservoir_StorageSlice){storages, 1},
    (reservoir_ReliabilitySlice){second_is_0, 2}, (reservoir_MutableYieldSlice){table, 2});
  EXPECT(is_refused(filled, reservoir_Refusal_bad_target) && filled.failed.bad_target == 1);
  EXPECT(table[0].rounded_draw == -1 && table[1].rounded_draw == -1);
  reservoir_drop_Study(&sample.study);
}

static void test_threads_may_share_a_study(Options options) {
  Sample sample = make_sample(12 * 500, options);
  Sweep alone = {.study = &sample.study}, together[4];
  run_sweep(&alone);

  pthread_t threads[COUNT(together)];
  for (size_t i = 0; i < COUNT(together); i++) {
    together[i].study = &sample.study;
    EXPECT(pthread_create(&threads[i], NULL, run_sweep, &together[i]) == 0);
  }
  for (size_t i = 0; i < COUNT(together); i++) {
    EXPECT(pthread_join(threads[i], NULL) == 0);
    for (size_t at = 0; at < COUNT(alone.table); at++) {
      EXPECT(together[i].table[at].draw == alone.table[at].draw);
      EXPECT(together[i].table[at].short_months == alone.table[at].short_months);
      EXPECT(is_same_drought(together[i].table[at].drought, alone.table[at].drought));
    }
  }
  reservoir_drop_Study(&sample.study);
}

// Returns the processor time of one sweep of 10,000 years.
static clock_t time_sweep(Options options) {
  Sample sample = make_sample(12 * 10000, options);
  clock_t began = clock();
  run_sweep(&(Sweep){.study = &sample.study});
  clock_t taken = clock() - began;
  reservoir_drop_Study(&sample.study);
  return taken;
}

// A busy machine can spoil one measurement, so this takes up to three.
static void test_repeating_takes_at_most_three_times_as_long(void) {
  bool is_fast = false;
  for (int i = 0; i < 3 && !is_fast; i++) is_fast = time_sweep(repeated) <= 3 * time_sweep(once);
  EXPECT(is_fast);
}

static const reservoir_Storage vast = {.capacity = 1000000000000000, .initial = 1000000000000000};

// A vast lake that never evaporates, and so may take trillions of runs to settle.
static reservoir_Study slow_study(const reservoir_Inflow *record, size_t months, Options options) {
  reservoir_AreaRow no_area[] = {{.volume = 0}, {.volume = vast.capacity}};
  reservoir_Inputs inputs = {
    .record = {record, months},
    .shares = {{1, 1, 1, 1, 1, 1, 1, 1, 1, 1, 1, 1}},
    .areas = {no_area, COUNT(no_area)},
    .is_run_once = options.is_run_once,
    .water_year_start = options.water_year_start,
  };
  reservoir_StudyOrRefusal made = reservoir_Study_new(&inputs);
  EXPECT(made.kind == reservoir_StudyOrRefusal_ok);
  return made.ok;
}

static void test_a_trickle_into_a_vast_lake_is_answered_within_a_second(void) {
  reservoir_Inflow *record = make_record(24);
  for (size_t at = 0; at < 24; at++) record[at].volume = 10;
  reservoir_Study study = slow_study(record, 24, repeated);
  free(record);

  clock_t began = clock();
  reservoir_Reliability target = {.met = 1, .out_of = 2, .counts_years = true};
  EXPECT(find_yield(&study, vast, target).draw == 120);

  target.limit = (reservoir_IntOrNone){.is_some = true, .value = 11};
  reservoir_Yield limited = find_yield(&study, vast, target);
  EXPECT(limited.draw == 120 && limited.is_stopped_by_count && limited.is_stopped_by_limit);
  EXPECT(clock() - began < CLOCKS_PER_SEC);
  reservoir_drop_Study(&study);
}

static clock_t time_yield(const reservoir_Study *study, reservoir_Storage storage,
                          reservoir_Reliability target) {
  clock_t began = clock();
  find_yield(study, storage, target);
  return clock() - began;
}

// Compares each target with one that has the same fraction, but counts months and has no limit.
static void expect_at_most_double(const reservoir_Study *study, reservoir_Storage storage) {
  for (size_t at = 0; at < COUNT(yearly_or_limited); at++) {
    reservoir_Reliability target = yearly_or_limited[at];
    reservoir_Reliability plain = {.met = target.met, .out_of = target.out_of};
    bool is_fast = false;
    for (int i = 0; i < 3 && !is_fast; i++) {
      is_fast = time_yield(study, storage, target) <= 2 * time_yield(study, storage, plain);
    }
    EXPECT(is_fast);
  }
}

static void test_years_and_limits_take_at_most_twice_as_long(void) {
  enum { MONTHS = 12 * 5000 };
  Options options = {.is_run_once = false, .water_year_start = from_may};
  Sample ordinary = make_sample(MONTHS, options);
  reservoir_Inflow *record = make_record(MONTHS);
  reservoir_Study slow = slow_study(record, MONTHS, options);
  free(record);

  expect_at_most_double(&ordinary.study, storages[2]);
  expect_at_most_double(&slow, vast);
  reservoir_drop_Study(&ordinary.study);
  reservoir_drop_Study(&slow);
}

static void run_tests(Options options) {
  test_a_trace_balances(options);
  test_a_missing_month_is_refused(options);
  test_only_whole_years_repeat(options);
  test_bad_arguments_do_not_abort(options);
  test_a_refused_table_names_the_storage_and_is_left_alone(options);
  test_each_yield_of_a_long_record_is_the_largest_for_its_target(options);
  test_a_long_record_keeps_its_yearly_targets_and_limits(options);
  test_a_long_record_keeps_its_targets_at_their_rounded_yields(options);
  test_a_step_of_0_is_not_taken_for_none(options);
  test_threads_may_share_a_study(options);
}

int main(void) {
  run_tests(repeated);
  run_tests(once);
  test_repeating_takes_at_most_three_times_as_long();
  test_a_trickle_into_a_vast_lake_is_answered_within_a_second();
  test_years_and_limits_take_at_most_twice_as_long();
  return 0;
}
