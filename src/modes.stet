// Unix file modes.

// The permissions, along with the set-user-ID, set-group-ID and sticky bits.
pub type Mode = u16 where it <= 0o7777

// Read, write and execute, for the owner, the group and others.
pub type Permissions = u16 where it <= 0o777

pub spec fn is_within(mode: u16, allowed: u16) -> Bool { (mode & ~allowed) == 0 }

pub fn is_set_id(mode: Mode) -> Bool { (mode & 0o6000) != 0 }

pub fn octal(mode: u16) -> Text { Int(mode).to_radix(8, 4) }

pub fn parse_permissions(digits: Str) -> Permissions? { Permissions.of(try digits.parse_digits(8)) }

expect parse_permissions("0640") == 0o640 and parse_permissions("640") == 0o640
expect parse_permissions(each("", "4755", "0648", "-1", "rw-")) is none
