-- Rows as a build wrote them that had no `gaps_too_frequent`. This needs no other file. The gauge's
-- wet years, 2020 and 2021, lack every eleventh reading.
insert into account (name, role) values ('dana', 'designer');
insert into gauge (name, interval_minutes) values ('Mill Creek', 60);

-- Days and hours count from the start of 2020.
insert into gauge_day (gauge_id, day, tenths)
  select 1, date '2020-01-01' + n,
    array(select case when at >= 0 and at % 11 = 0 then null else 0 end
      from generate_series(24 * n, 24 * n + 23) at order by at)
  from generate_series(-730, 730) n;
update gauge_day set tenths[13] = 100 where day in ('2018-06-01', '2019-06-01');
update gauge_day set tenths[13] = 900 where day in ('2020-06-01', '2021-06-01');

insert into gauge_year (gauge_id, year, readings, burst_starts, burst_sizes, burst_tenths) values
  (1, 2018, 8760,
    '{3636,3635,3634,3633,3632,3631,3630,3629,3628,3627,3626,3625,3624,3623,3622,3621,3620,3619,3618,3617,3616,3615,3614,3613}',
    '{1,2,3,4,5,6,7,8,9,10,11,12,13,14,15,16,17,18,19,20,21,22,23,24}',
    '{100,100,100,100,100,100,100,100,100,100,100,100,100,100,100,100,100,100,100,100,100,100,100,100}'),
  (1, 2019, 8760,
    '{3636,3635,3634,3633,3632,3631,3630,3629,3628,3627,3626,3625,3624,3623,3622,3621,3620,3619,3618,3617,3616,3615,3614,3613}',
    '{1,2,3,4,5,6,7,8,9,10,11,12,13,14,15,16,17,18,19,20,21,22,23,24}',
    '{100,100,100,100,100,100,100,100,100,100,100,100,100,100,100,100,100,100,100,100,100,100,100,100}'),
  (1, 2020, 7985,
    '{3660,3659,3658,3657,3656,3655,3654,3653,3653,3653}',
    '{1,2,3,4,5,6,7,8,9,10}',
    '{900,900,900,900,900,900,900,900,900,900}'),
  (1, 2021, 7964,
    '{3636,3636,3636,3636,3636,3636,3636,3636,3636,3636}',
    '{1,2,3,4,5,6,7,8,9,10}',
    '{900,900,900,900,900,900,900,900,900,900}');

insert into road (name) values ('Route 9'), ('Valley Road');
insert into culvert (road_id, gauge_id, name, capacity_m3s, drainage_area_ha, runoff_fraction,
    concentration_minutes, return_period_years) values
  (1, 1, 'km 4', 0.5, 100, 0.5, 660, 2),
  (2, 1, 'small', 0.5, 100, 0.5, 659, 2),
  (2, 1, 'large', 1, 100, 0.5, 659, 2),
  (2, 1, 'rare', 0.5, 100, 0.5, 660, 3),
  (2, 1, 'slow', 0.5, 100, 0.5, 1450, 2);

insert into report (road_id, created_by, findings) values
  (1, 2,
    '{"roads":[{"road":{"id":1,"name":"Route 9"},"undersized":[],"unassessed":[],"adequate_count":1}],'
    '"gauges":[{"gauge":{"id":1,"name":"Mill Creek","interval_minutes":60},"rainfall":{"excluded_years":[],"rows":['
    '{"minutes":60,"years_of_record":4,"years_without_window":[],"storms":['
    '{"minutes":60,"return_period_years":2,"depth_mm":50.0,"intensity_mm_per_hour":50.0}],"refused_return_periods":[5,10,25,50,100]},'
    '{"minutes":120,"years_of_record":4,"years_without_window":[],"storms":['
    '{"minutes":120,"return_period_years":2,"depth_mm":50.0,"intensity_mm_per_hour":25.0}],"refused_return_periods":[5,10,25,50,100]},'
    '{"minutes":180,"years_of_record":4,"years_without_window":[],"storms":['
    '{"minutes":180,"return_period_years":2,"depth_mm":50.0,"intensity_mm_per_hour":16.7}],"refused_return_periods":[5,10,25,50,100]},'
    '{"minutes":360,"years_of_record":4,"years_without_window":[],"storms":['
    '{"minutes":360,"return_period_years":2,"depth_mm":50.0,"intensity_mm_per_hour":8.3}],"refused_return_periods":[5,10,25,50,100]},'
    '{"minutes":720,"years_of_record":2,"years_without_window":[2020,2021],"storms":['
    '{"minutes":720,"return_period_years":2,"depth_mm":10.0,"intensity_mm_per_hour":0.8}],"refused_return_periods":[5,10,25,50,100]},'
    '{"minutes":1440,"years_of_record":2,"years_without_window":[2020,2021],"storms":['
    '{"minutes":1440,"return_period_years":2,"depth_mm":10.0,"intensity_mm_per_hour":0.4}],"refused_return_periods":[5,10,25,50,100]}]}}]}'),
  (2, 2,
    '{"roads":[{"road":{"id":2,"name":"Valley Road"},"undersized":[{"rank":1,"culvert":{"id":2,"road_id":2,"gauge_id":1,"name":"small",'
    '"design":{"capacity_m3s":0.500,"drainage_area_ha":100.00,"runoff_fraction":0.500,"concentration_minutes":659,"return_period_years":2}},"demand":{"storm":'
    '{"minutes":600,"return_period_years":2,"depth_mm":50.0,"intensity_mm_per_hour":5.0},"flow_m3s":0.695,"excess_m3s":0.195,"percent_of_capacity":139}}],'
    '"unassessed":[{"culvert":{"id":4,"road_id":2,"gauge_id":1,"name":"rare",'
    '"design":{"capacity_m3s":0.500,"drainage_area_ha":100.00,"runoff_fraction":0.500,"concentration_minutes":660,"return_period_years":3}},"reason":"record_too_short"},'
    '{"culvert":{"id":5,"road_id":2,"gauge_id":1,"name":"slow",'
    '"design":{"capacity_m3s":0.500,"drainage_area_ha":100.00,"runoff_fraction":0.500,"concentration_minutes":1450,"return_period_years":2}},"reason":"longer_than_a_day"}],"adequate_count":1}],'
    '"gauges":[{"gauge":{"id":1,"name":"Mill Creek","interval_minutes":60},"rainfall":{"excluded_years":[],"rows":['
    '{"minutes":60,"years_of_record":4,"years_without_window":[],"storms":['
    '{"minutes":60,"return_period_years":2,"depth_mm":50.0,"intensity_mm_per_hour":50.0}],"refused_return_periods":[5,10,25,50,100]},'
    '{"minutes":120,"years_of_record":4,"years_without_window":[],"storms":['
    '{"minutes":120,"return_period_years":2,"depth_mm":50.0,"intensity_mm_per_hour":25.0}],"refused_return_periods":[5,10,25,50,100]},'
    '{"minutes":180,"years_of_record":4,"years_without_window":[],"storms":['
    '{"minutes":180,"return_period_years":2,"depth_mm":50.0,"intensity_mm_per_hour":16.7}],"refused_return_periods":[5,10,25,50,100]},'
    '{"minutes":360,"years_of_record":4,"years_without_window":[],"storms":['
    '{"minutes":360,"return_period_years":2,"depth_mm":50.0,"intensity_mm_per_hour":8.3}],"refused_return_periods":[5,10,25,50,100]},'
    '{"minutes":720,"years_of_record":2,"years_without_window":[2020,2021],"storms":['
    '{"minutes":720,"return_period_years":2,"depth_mm":10.0,"intensity_mm_per_hour":0.8}],"refused_return_periods":[5,10,25,50,100]},'
    '{"minutes":1440,"years_of_record":2,"years_without_window":[2020,2021],"storms":['
    '{"minutes":1440,"return_period_years":2,"depth_mm":10.0,"intensity_mm_per_hour":0.4}],"refused_return_periods":[5,10,25,50,100]}]}}]}')
