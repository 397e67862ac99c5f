-- For summaries.tests: rows as a build wrote them that only looked at whole windows. Both gauges had
-- 80 mm in two hours on each June 1, and gauge 1 has a gap on either side of that.
insert into account (name, role) values ('dana', 'designer');
insert into gauge (name, interval_minutes) values ('Mill Creek', 60), ('Hilltop', 60);

insert into gauge_day (gauge_id, day, tenths)
  select id, date '2020-01-01' + n, array_fill(0, array[24]) from gauge, generate_series(0, 730) n;
update gauge_day set tenths[5] = 400, tenths[6] = 400 where day in ('2020-06-01', '2021-06-01');
update gauge_day set tenths[4] = null, tenths[7] = null
  where day in ('2020-06-01', '2021-06-01') and gauge_id = 1;

insert into gauge_year (gauge_id, year, readings, burst_starts, burst_tenths) values
  (1, 2020, 8782,
    '{3652,3652,0,0,0,0,0,0,0,0,0,0,0,0,0,0,0,0,0,0,0,0,0,0}',
    '{400,800,0,0,0,0,0,0,0,0,0,0,0,0,0,0,0,0,0,0,0,0,0,0}'),
  (1, 2021, 8758,
    '{3628,3628,0,0,0,0,0,0,0,0,0,0,0,0,0,0,0,0,0,0,0,0,0,0}',
    '{400,800,0,0,0,0,0,0,0,0,0,0,0,0,0,0,0,0,0,0,0,0,0,0}'),
  (2, 2020, 8784,
    '{3652,3652,3651,3650,3649,3648,3647,3646,3645,3644,3643,3642,3641,3640,3639,3638,3637,3636,3635,3634,3633,3632,3631,3630}',
    '{400,800,800,800,800,800,800,800,800,800,800,800,800,800,800,800,800,800,800,800,800,800,800,800}'),
  (2, 2021, 8760,
    '{3628,3628,3627,3626,3625,3624,3623,3622,3621,3620,3619,3618,3617,3616,3615,3614,3613,3612,3611,3610,3609,3608,3607,3606}',
    '{400,800,800,800,800,800,800,800,800,800,800,800,800,800,800,800,800,800,800,800,800,800,800,800}');

insert into road (name) values ('Route 9'), ('Valley Road');
insert into culvert (road_id, gauge_id, name, capacity_m3s, drainage_area_ha, runoff_fraction,
    concentration_minutes, return_period_years)
  values (1, 1, 'km 4', 1, 100, 0.5, 180, 2), (2, 2, 'km 4', 1, 100, 0.5, 180, 2);

insert into report (road_id, created_by, findings) values
  (1, 2,
    '{"roads":[{"road":{"id":1,"name":"Route 9"},"undersized":[],"unassessed":[],"adequate_count":1}],'
    '"gauges":[{"gauge":{"id":1,"name":"Mill Creek","interval_minutes":60},"rainfall":{"excluded_years":[],"rows":['
    '{"minutes":60,"years_of_record":2,"years_without_window":[],"storms":['
    '{"minutes":60,"return_period_years":2,"depth_mm":40.0,"intensity_mm_per_hour":40.0}],"refused_return_periods":[5,10,25,50,100]},'
    '{"minutes":120,"years_of_record":2,"years_without_window":[],"storms":['
    '{"minutes":120,"return_period_years":2,"depth_mm":80.0,"intensity_mm_per_hour":40.0}],"refused_return_periods":[5,10,25,50,100]},'
    '{"minutes":180,"years_of_record":2,"years_without_window":[],"storms":['
    '{"minutes":180,"return_period_years":2,"depth_mm":0.0,"intensity_mm_per_hour":0.0}],"refused_return_periods":[5,10,25,50,100]},'
    '{"minutes":360,"years_of_record":2,"years_without_window":[],"storms":['
    '{"minutes":360,"return_period_years":2,"depth_mm":0.0,"intensity_mm_per_hour":0.0}],"refused_return_periods":[5,10,25,50,100]},'
    '{"minutes":720,"years_of_record":2,"years_without_window":[],"storms":['
    '{"minutes":720,"return_period_years":2,"depth_mm":0.0,"intensity_mm_per_hour":0.0}],"refused_return_periods":[5,10,25,50,100]},'
    '{"minutes":1440,"years_of_record":2,"years_without_window":[],"storms":['
    '{"minutes":1440,"return_period_years":2,"depth_mm":0.0,"intensity_mm_per_hour":0.0}],"refused_return_periods":[5,10,25,50,100]}]}}]}'),
  (2, 2,
    '{"roads":[{"road":{"id":2,"name":"Valley Road"},"undersized":[{"rank":1,"culvert":{"id":2,"road_id":2,"gauge_id":2,"name":"km 4","design":{"capacity_m3s":1.000,"drainage_area_ha":100.00,"runoff_fraction":0.500,"concentration_minutes":180,"return_period_years":2}},"demand":{"storm":'
    '{"minutes":180,"return_period_years":2,"depth_mm":80.0,"intensity_mm_per_hour":26.7},"flow_m3s":3.704,"excess_m3s":2.704,"percent_of_capacity":371}}],"unassessed":[],"adequate_count":0}],'
    '"gauges":[{"gauge":{"id":2,"name":"Hilltop","interval_minutes":60},"rainfall":{"excluded_years":[],"rows":['
    '{"minutes":60,"years_of_record":2,"years_without_window":[],"storms":['
    '{"minutes":60,"return_period_years":2,"depth_mm":40.0,"intensity_mm_per_hour":40.0}],"refused_return_periods":[5,10,25,50,100]},'
    '{"minutes":120,"years_of_record":2,"years_without_window":[],"storms":['
    '{"minutes":120,"return_period_years":2,"depth_mm":80.0,"intensity_mm_per_hour":40.0}],"refused_return_periods":[5,10,25,50,100]},'
    '{"minutes":180,"years_of_record":2,"years_without_window":[],"storms":['
    '{"minutes":180,"return_period_years":2,"depth_mm":80.0,"intensity_mm_per_hour":26.7}],"refused_return_periods":[5,10,25,50,100]},'
    '{"minutes":360,"years_of_record":2,"years_without_window":[],"storms":['
    '{"minutes":360,"return_period_years":2,"depth_mm":80.0,"intensity_mm_per_hour":13.3}],"refused_return_periods":[5,10,25,50,100]},'
    '{"minutes":720,"years_of_record":2,"years_without_window":[],"storms":['
    '{"minutes":720,"return_period_years":2,"depth_mm":80.0,"intensity_mm_per_hour":6.7}],"refused_return_periods":[5,10,25,50,100]},'
    '{"minutes":1440,"years_of_record":2,"years_without_window":[],"storms":['
    '{"minutes":1440,"return_period_years":2,"depth_mm":80.0,"intensity_mm_per_hour":3.3}],"refused_return_periods":[5,10,25,50,100]}]}}]}')
