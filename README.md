# Disruption Announcement Rights

An HTTP service that gives an incident editor temporary control of the announcements for the trains
and stations that a disruption touches.
