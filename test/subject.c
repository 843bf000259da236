// A process for live.py to look at. It does what each line of its input says, and answers with a
// number. Addresses and lengths are in bytes.
#define _GNU_SOURCE
#include <fcntl.h>
#include <pthread.h>
#include <stdio.h>
#include <stdlib.h>
#include <string.h>
#include <sys/mman.h>
#include <sys/prctl.h>
#include <unistd.h>

static pthread_barrier_t ready;

static void *allocate(void *length) {
  for (long done = 0; done < (long)length; done += 4096) memset(malloc(4096), 1, 4096);
  pthread_barrier_wait(&ready);
  for (;;) pause();
}

// Splits and merges a range without end.
static char *churned;
static void *churn(void *length) {
  for (;;) {
    long page = rand() % ((long)length / 4096);
    mprotect(churned + page * 4096, 4096, rand() % 2 ? PROT_READ : PROT_READ | PROT_WRITE);
  }
}

static void *serve(void *);

static long obey(const char *verb, char *at, long length, char *to, long new_length) {
  int writable = PROT_READ | PROT_WRITE;
  pthread_t thread;
  if (!strcmp(verb, "map"))
    return (long)mmap(at, length, writable, MAP_PRIVATE | MAP_ANONYMOUS | MAP_FIXED_NOREPLACE, -1, 0);
  if (!strcmp(verb, "share"))
    return (long)mmap(at, length, writable, MAP_SHARED | MAP_ANONYMOUS | MAP_FIXED_NOREPLACE, -1, 0);
  if (!strcmp(verb, "file"))
    return (long)mmap(at, length, writable, MAP_PRIVATE | MAP_FIXED_NOREPLACE, open("data", O_RDONLY), 0);
  if (!strcmp(verb, "zero"))
    return (long)mmap(at, length, writable, MAP_PRIVATE | MAP_FIXED_NOREPLACE, open("/dev/zero", O_RDONLY), 0);
  if (!strcmp(verb, "touch")) return (long)memset(at, 1, length);
  if (!strcmp(verb, "read")) {
    for (long done = 0; done < length; done += 4096) (void)((volatile char *)at)[done];
    return 0;
  }
  if (!strcmp(verb, "lazy")) return madvise(at, length, MADV_FREE);
  if (!strcmp(verb, "unmap")) return munmap(at, length);
  if (!strcmp(verb, "freeze")) return mprotect(at, length, PROT_READ);
  if (!strcmp(verb, "thaw")) return mprotect(at, length, writable);
  if (!strcmp(verb, "move")) return (long)mremap(at, length, new_length, MREMAP_MAYMOVE | MREMAP_FIXED, to);
  if (!strcmp(verb, "brk")) return (long)sbrk(length);
  if (!strcmp(verb, "thread")) {
    pthread_barrier_init(&ready, NULL, 2);
    if (pthread_create(&thread, NULL, allocate, (void *)length)) return -1;
    pthread_barrier_wait(&ready);
    return 0;
  }
  if (!strcmp(verb, "churn")) {
    churned = at;
    return pthread_create(&thread, NULL, churn, (void *)length) ? -1 : 0;
  }
  if (!strcmp(verb, "retire") && !pthread_create(&thread, NULL, serve, NULL)) pthread_exit(NULL);
  if (!strcmp(verb, "exec")) return execlp("cat", "cat", NULL);
  return -1;
}

static void *serve(void *unused) {
  char verb[16];
  long at, length, to, new_length;
  while (scanf("%15s %ld %ld %ld %ld", verb, &at, &length, &to, &new_length) == 5) {
    printf("%ld\n", obey(verb, (char *)at, length, (char *)to, new_length));
    fflush(stdout);
  }
  return NULL;
}

int main(void) {
  prctl(PR_SET_THP_DISABLE, 1, 0, 0, 0);  // So that touching a page takes just that page.
  serve(NULL);
}
