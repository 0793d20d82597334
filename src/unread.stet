// Finds the days on which a machine should have been read, and wasn't.
import time { Date }

pub data Unread { serial: Text, date: Date }
