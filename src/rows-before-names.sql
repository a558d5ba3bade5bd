insert into account (name, roles) values
  ('Eev', array['engineer']), ('Ivy Chn', array['inspector']), ('Wlat', array['writer']);

with
  part as (insert into part (number, name, latest_revision) values ('BR-1', 'Bracket', 1)),
  head as (insert into revision values (1, 1, 'A', 'New part', 1)),
  operation as (insert into operation values (1, 1, 0, '10', 'Bore', 'T-1', 'Wichita', null))
insert into requirement values
  (1, 1, 0, '1', 'No burrs', '10', '{"kind":"attribute"}', 1, array['added']);

with head as (insert into submission values (default, 1, 1, 'SN-1', 'IR-1', 2))
insert into result values (1, 1, 1, 0, '1', '{"kind":"failed"}', null, false, true);

insert into disposition values (default, 1, 1, 1, array['1'], 'waiver', 'NCR-1', 'Accepted', 1);

insert into signature values (1, 1, 3, default, true)
