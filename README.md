# racktables

A library for C that writes SNMP polling requests, and reads batches of replies into tables.
