# Remote Drawing Screen

A relay between a workstation and a viewer on a slow connection. PROTOCOL.md describes its messages.
