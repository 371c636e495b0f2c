# The protocol

A *desk* has one workstation and one viewer, which both connect to the relay over TCP.

Each message is a frame: a 2-byte size, and then that many bytes. The first of those is a letter
that says what the message is. Numbers are unsigned and big-endian, and `name:2` below is a number
of two bytes.

## Signing in

| Message | Fields | Sent by |
|-|-|-|
| `W` workstation | token | the workstation, first |
| `V` viewer | token | the viewer, first |
| `O` welcome | | the relay, in answer |
| `X` goodbye | reason | the relay, before it closes the connection |

The token says which desk is meant. A viewer can sign in once its workstation has done so, even if
the workstation has left since. A new connection replaces the desk's earlier one of the same kind.

| Reason | Meaning |
|-|-|
| `bad_token` | The token is unknown, or is for the other end. |
| `bad_message` | A frame is malformed, or isn't one that this end may send. |
| `no_workstation` | The desk's workstation hasn't signed in since the relay started. |
| `replaced` | A newer connection has taken this one's place. |
| `try_later` | The relay is full or stopping, or this address has tried too many wrong tokens. |
