// The headings and messages that several files of tests use.
pub const setup_heading = "person,role,team,site,items\n"
pub const request_heading = "person,role,team,site,first_day,items\n"
pub const catalog_heading = "item,delivery_days,prerequisites\n"
pub const marked_catalog_heading = "item,delivery_days,prerequisites,goes_with\n"

pub const joined_rows_message =
  "a cell looks like rows joined by ditto marks, so write out what they stand for"

pub const lone_ditto_message = "is only a ditto mark, so write out what it stands for"
pub const unheaded_message = "has text but no heading, so move the text or name the column"
