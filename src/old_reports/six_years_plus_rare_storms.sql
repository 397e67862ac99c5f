-- Runs after six_years_base.sql. Rows as a build wrote them that left every culvert unassessed if
-- its storm was too rare for the record.
insert into culvert (road_id, gauge_id, name, capacity_m3s, drainage_area_ha, runoff_fraction,
    concentration_minutes, return_period_years) values
  (1, 1, 'km 4', 2.5, 36, 0.5, 60, 50),
  (2, 1, '3-year', 2.5, 36, 0.5, 60, 3),
  (2, 1, '4-year', 2.5, 36, 0.5, 60, 4),
  (2, 1, '6-year', 2.5, 36, 0.5, 60, 6),
  (2, 1, 'full', 2.92, 36, 0.5, 60, 50);

insert into report (road_id, created_by, findings)
  select road_id, 2, roads || gauges from six_years_rainfall, (values (1,
    '{"roads":[{"road":{"id":1,"name":"Route 9"},"undersized":[],'
    '"unassessed":[{"culvert":{"id":1,"road_id":1,"gauge_id":1,"name":"km 4",'
    '"design":{"capacity_m3s":2.500,"drainage_area_ha":36.00,"runoff_fraction":0.500,"concentration_minutes":60,"return_period_years":50}},"reason":"record_too_short"}],"adequate_count":0}],'
  ), (2,
    '{"roads":[{"road":{"id":2,"name":"Valley Road"},"undersized":[{"rank":1,"culvert":{"id":4,"road_id":2,"gauge_id":1,"name":"6-year",'
    '"design":{"capacity_m3s":2.500,"drainage_area_ha":36.00,"runoff_fraction":0.500,"concentration_minutes":60,"return_period_years":6}},"demand":{"storm":'
    '{"minutes":60,"return_period_years":6,"depth_mm":58.4,"intensity_mm_per_hour":58.4},"flow_m3s":2.920,"excess_m3s":0.420,"percent_of_capacity":117}},{"rank":2,"culvert":{"id":3,"road_id":2,"gauge_id":1,"name":"4-year",'
    '"design":{"capacity_m3s":2.500,"drainage_area_ha":36.00,"runoff_fraction":0.500,"concentration_minutes":60,"return_period_years":4}},"demand":{"storm":'
    '{"minutes":60,"return_period_years":4,"depth_mm":52.5,"intensity_mm_per_hour":52.5},"flow_m3s":2.625,"excess_m3s":0.125,"percent_of_capacity":105}}],'
    '"unassessed":[{"culvert":{"id":5,"road_id":2,"gauge_id":1,"name":"full",'
    '"design":{"capacity_m3s":2.920,"drainage_area_ha":36.00,"runoff_fraction":0.500,"concentration_minutes":60,"return_period_years":50}},"reason":"record_too_short"}],"adequate_count":1}],'
  )) saved (road_id, roads) order by road_id
