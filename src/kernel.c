// The C side of kernel.stet.
#include <errno.h>
#include <fcntl.h>
#include <limits.h>
#include <linux/netlink.h>
#include <linux/rtnetlink.h>
#include <linux/sock_diag.h>
#include <linux/unix_diag.h>
#include <netinet/tcp.h>
#include <stdio.h>
#include <string.h>
#include <sys/resource.h>
#include <sys/socket.h>
#include <sys/syscall.h>
#include <unistd.h>
#include "stet.h"

static Link kernel_process_link(int64_t pid, Text name) {
  char path[PATH_MAX], target[PATH_MAX];
  snprintf(path, sizeof path, "/proc/%lld/%s", (long long)pid, name.data);
  ssize_t size = readlink(path, target, sizeof target);
  if (size >= 0) return (Link){.kind = Link_target, .target = stet_bytes(target, size)};
  return (Link){.kind = errno == ENOENT || errno == ESRCH ? Link_missing : Link_unreadable};
}

static UnixSocket parse_socket(struct nlmsghdr *header) {
  struct unix_diag_msg *message = NLMSG_DATA(header);
  UnixSocket parsed = {.inode = message->udiag_ino, .address = stet_bytes("", 0)};
  int left = header->nlmsg_len - NLMSG_LENGTH(sizeof *message);
  for (struct rtattr *field = (void *)(message + 1); RTA_OK(field, left); field = RTA_NEXT(field, left)) {
    if (field->rta_type == UNIX_DIAG_NAME) parsed.address = stet_bytes(RTA_DATA(field), RTA_PAYLOAD(field));
    if (field->rta_type == UNIX_DIAG_PEER) parsed.peer_inode = *(uint32_t *)RTA_DATA(field);
  }
  return parsed;
}

// Returns 0 or an errno. It asks by netlink because /proc/net/unix doesn't show a socket's peer.
static int list_sockets(int netlink, UnixSocketList *sockets) {
  struct { struct nlmsghdr header; struct unix_diag_req body; } request = {
    {.nlmsg_len = sizeof request, .nlmsg_type = SOCK_DIAG_BY_FAMILY, .nlmsg_flags = NLM_F_REQUEST | NLM_F_DUMP},
    {.sdiag_family = AF_UNIX, .udiag_states = 1 << TCP_ESTABLISHED, .udiag_show = UDIAG_SHOW_NAME | UDIAG_SHOW_PEER},
  };
  if (TEMP_FAILURE_RETRY(send(netlink, &request, sizeof request, 0)) < 0) return errno;

  for (;;) {
    _Alignas(struct nlmsghdr) char reply[8192];
    ssize_t left = TEMP_FAILURE_RETRY(recv(netlink, reply, sizeof reply, MSG_TRUNC));
    if (left < 0) return errno;
    if (left == 0 || left > (ssize_t)sizeof reply) return EMSGSIZE;
    for (struct nlmsghdr *header = (void *)reply; NLMSG_OK(header, left); header = NLMSG_NEXT(header, left)) {
      // Both of these begin with 0 or a negated errno.
      if (header->nlmsg_type == NLMSG_DONE || header->nlmsg_type == NLMSG_ERROR) return -*(int *)NLMSG_DATA(header);
      stet_push(sockets, parse_socket(header));
    }
  }
}

static StetOutcome kernel_unix_sockets(StetOutcome ok(UnixSocketList result)) {
  UnixSocketList sockets = {0};
  int netlink = socket(AF_NETLINK, SOCK_RAW | SOCK_CLOEXEC, NETLINK_SOCK_DIAG);
  int error = netlink < 0 ? errno : list_sockets(netlink, &sockets);
  if (netlink >= 0) close(netlink);
  return error ? stet_fail("%s", strerror(error)) : ok(sockets);
}

static StetOutcome kernel_lower_thread(int64_t pid, int64_t thread, int64_t nice, StetOutcome ok(void)) {
  // Signal 0 isn't sent. It checks that the thread still belongs to this process.
  if (syscall(SYS_tgkill, pid, thread, 0) == 0) {
    errno = 0;  // A nice value can be -1, so only errno tells of a failure.
    int current = getpriority(PRIO_PROCESS, thread);
    if (errno == 0 && (current >= nice || setpriority(PRIO_PROCESS, thread, nice) == 0)) return ok();
  }
  return errno == ESRCH ? ok() : stet_fail("%s", strerror(errno));
}

// Returns 0 or an errno. The number is 0 for a thread that's in no autogroup.
static int read_session(int file, long long *number, int *nice) {
  char text[64] = "";
  ssize_t size = TEMP_FAILURE_RETRY(pread(file, text, sizeof text - 1, 0));
  if (size < 0) return errno;
  *number = 0;
  return size == 0 || sscanf(text, "/autogroup-%lld nice %d", number, nice) == 2 ? 0 : EPROTO;
}

// Returns 0 or an errno. The open file stays with its thread, even if the pid is reused.
static int change_session(int file, int64_t session, int from, int to, SessionChange *change) {
  long long number;
  int nice, error = read_session(file, &number, &nice);
  if (error) return error;
  if (number != session) return ESRCH;
  if (nice != from) {
    *change = (SessionChange){.kind = SessionChange_differs, .differs = nice};
    return 0;
  }

  char text[16];
  if (TEMP_FAILURE_RETRY(write(file, text, snprintf(text, sizeof text, "%d", to))) < 0) return errno;

  // If it has just begun a session of its own, there's no telling which of the two was changed.
  return read_session(file, &number, &nice) == 0 && number != session ? ESRCH : 0;
}

static StetOutcome kernel_set_session(int64_t thread, int64_t session, int64_t from, int64_t to, StetOutcome ok(SessionChange result)) {
  char path[PATH_MAX];
  snprintf(path, sizeof path, "/proc/%lld/autogroup", (long long)thread);
  SessionChange change = {.kind = SessionChange_done};
  int file = open(path, O_RDWR | O_CLOEXEC);
  int error = file < 0 ? errno : change_session(file, session, from, to, &change);
  if (file >= 0) close(file);
  if (error == ENOENT || error == ESRCH) return ok((SessionChange){.kind = SessionChange_gone});
  if (error == EAGAIN) return ok((SessionChange){.kind = SessionChange_too_soon});
  return error ? stet_fail("%s", strerror(error)) : ok(change);
}
