insert into account (name, roles) values
  ('Eve', array['engineer']), ('Ivy', array['inspector']), (chr(8203), array['writer']);

with
  part as (insert into part (number, name, latest_revision) values ('---', 'Bushing', 1)),
  head as (insert into revision values (1, 1, 'A', 'New part', 1, '2027-01-04 09:00Z')),
  operation as (insert into operation values (1, 1, 0, '10', 'Bore', 'T-1', 'Wichita', null))
insert into requirement
select 1, 1, n - 1, n, 'Bore ' || n, '10',
  '{"kind":"dimension","nominal":"10","plus":"0.1","minus":"0.1","unit":"mm"}', 1, array['added']
from generate_series(1, 2) n;

with head as (insert into submission values (default, 1, 1, '---', 'IR-1', 2, '2027-01-04 10:00Z'))
insert into result
values (1, 1, 1, 0, '2', '{"kind":"measured","values":["10"],"unit":"mm"}', null, false, false);

with head as (insert into submission values (default, 1, 1, 'SN-1', 'IR-2', 2, '2027-01-04 11:00Z'))
insert into result
values (1, 1, 2, 0, '1', '{"kind":"measured","values":["10.4"],"unit":"mm"}', null, false, true);

insert into disposition
values (default, 1, 1, 2, array['1'], 'scrap', 'NCR-1', 'Oversize', 1, '2027-01-04 12:00Z');

with head as (insert into submission values (default, 1, 1, 'SN-2', 'IR-3', 2, '2027-01-04 13:00Z'))
insert into result
values (1, 1, 3, 0, '1', '{"kind":"measured","values":["10"],"unit":"mm"}', null, false, false);

with head as (insert into submission values (default, 1, 1, 'SN-1', 'IR-4', 2, '2027-01-04 14:00Z'))
insert into result
values (1, 1, 4, 0, '1', '{"kind":"measured","values":["10"],"unit":"mm"}', null, false, false);

with names as (insert into signed_name select 1, 1, id, name from account)
insert into signature values (1, 1, 3, '2027-01-04 15:00Z', true)
