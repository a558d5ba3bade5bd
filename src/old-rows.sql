insert into account (name, roles) values
  ('Eve', array['engineer']), ('Ivy', array['inspector']), ('Walt', array['writer']),
  ('Plater', array['processor']);

with
  part as (insert into part (number, name, latest_revision) values ('BR-1', 'Bracket', 1)),
  head as (insert into revision values (1, 1, 'A', 'New part', 1, '2026-12-01 09:00Z')),
  operations as (
    insert into operation values
      (1, 1, 0, '10', 'Bore', 'T-1', 'Wichita', null),
      (1, 1, 1, '20', 'Plate', 'Tank 3', 'Tulsa', 4))
insert into requirement values
  (1, 1, 0, '1', 'Bore diameter', '10',
    '{"kind":"dimension","nominal":"10","plus":"0.1","minus":"0.1","unit":"mm"}', 1, array['added']),
  (1, 1, 1, '2', 'No burrs', '20', '{"kind":"attribute"}', 1, array['added']);

with head as (insert into submission values (default, 1, 1, 'SN-1', 'IR-1', 4, '2026-12-01 10:00Z'))
insert into result values (1, 1, 1, 0, '2', '{"kind":"passed"}');

with head as (insert into submission values (default, 1, 1, 'SN-1', 'IR-2', 2, '2026-12-01 11:00Z'))
insert into result values (1, 1, 2, 0, '1', '{"kind":"measured","values":["10.4"],"unit":"mm"}');

with head as (insert into submission values (default, 1, 1, 'SN-1', 'IR-3', 2, '2026-12-01 12:00Z'))
insert into result values (1, 1, 3, 0, '1', '{"kind":"measured","values":["10"],"unit":"mm"}');

insert into signature values (1, 1, 3, '2026-12-01 13:00Z')
