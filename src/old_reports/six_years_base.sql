-- The base for each six_years_plus_*.sql: a designer, two roads, and a gauge with the readings of
-- `scene.six_years`, as older builds wrote them.
insert into account (name, role) values ('dana', 'designer');
insert into gauge (name, interval_minutes) values ('Mill Creek', 60);

insert into gauge_day (gauge_id, day, tenths)
  select 1, date '2015-01-01' + n, array_fill(0, array[24]) from generate_series(0, 2191) n;
update gauge_day set tenths[13] = storm.tenths
  from (values (2015, 300), (2016, 600), (2017, 100), (2018, 500), (2019, 200), (2020, 400))
    storm (year, tenths)
  where day = make_date(storm.year, 6, 1);

-- Each burst ends with its year's wet hour.
insert into gauge_year (gauge_id, year, readings, burst_starts, burst_sizes, burst_tenths)
  select 1, year, readings, array(select generate_series(wet_hour, wet_hour - 23, -1)),
    array(select generate_series(1, 24)), array_fill(tenths, array[24])
  from (values (2015, 8760, 3636, 300), (2016, 8784, 3660, 600), (2017, 8760, 3636, 100),
      (2018, 8760, 3636, 500), (2019, 8760, 3636, 200), (2020, 8784, 3660, 400))
    summary (year, readings, wet_hour, tenths);

insert into road (name) values ('Route 9'), ('Valley Road');

-- Each report on this gauge ends with its rainfall table, so those files take it from this view.
-- `on_six_years` in old_reports.tests drops it afterward.
create view six_years_rainfall (gauges) as select
  '"gauges":[{"gauge":{"id":1,"name":"Mill Creek","interval_minutes":60},"rainfall":{"excluded_years":[],"rows":['
  '{"minutes":60,"years_of_record":6,"years_without_window":[],"storms":['
  '{"minutes":60,"return_period_years":2,"depth_mm":35.0,"intensity_mm_per_hour":35.0},'
  '{"minutes":60,"return_period_years":5,"depth_mm":56.0,"intensity_mm_per_hour":56.0}],"refused_return_periods":[10,25,50,100]},'
  '{"minutes":120,"years_of_record":6,"years_without_window":[],"storms":['
  '{"minutes":120,"return_period_years":2,"depth_mm":35.0,"intensity_mm_per_hour":17.5},'
  '{"minutes":120,"return_period_years":5,"depth_mm":56.0,"intensity_mm_per_hour":28.0}],"refused_return_periods":[10,25,50,100]},'
  '{"minutes":180,"years_of_record":6,"years_without_window":[],"storms":['
  '{"minutes":180,"return_period_years":2,"depth_mm":35.0,"intensity_mm_per_hour":11.7},'
  '{"minutes":180,"return_period_years":5,"depth_mm":56.0,"intensity_mm_per_hour":18.7}],"refused_return_periods":[10,25,50,100]},'
  '{"minutes":360,"years_of_record":6,"years_without_window":[],"storms":['
  '{"minutes":360,"return_period_years":2,"depth_mm":35.0,"intensity_mm_per_hour":5.8},'
  '{"minutes":360,"return_period_years":5,"depth_mm":56.0,"intensity_mm_per_hour":9.3}],"refused_return_periods":[10,25,50,100]},'
  '{"minutes":720,"years_of_record":6,"years_without_window":[],"storms":['
  '{"minutes":720,"return_period_years":2,"depth_mm":35.0,"intensity_mm_per_hour":2.9},'
  '{"minutes":720,"return_period_years":5,"depth_mm":56.0,"intensity_mm_per_hour":4.7}],"refused_return_periods":[10,25,50,100]},'
  '{"minutes":1440,"years_of_record":6,"years_without_window":[],"storms":['
  '{"minutes":1440,"return_period_years":2,"depth_mm":35.0,"intensity_mm_per_hour":1.5},'
  '{"minutes":1440,"return_period_years":5,"depth_mm":56.0,"intensity_mm_per_hour":2.3}],"refused_return_periods":[10,25,50,100]}]}}]}'
