#include <stdio.h>

#define ALLZERO_DEFINE
#include "uart.h"

int main(void) {
  allzero_startup();
  Uart_set_baud(&gps, 4800);
  printf("%lu ", (unsigned long)Uart_get_baud(&console));
  printf("%lu\n", (unsigned long)Uart_get_baud(&gps));
}
