ncols 48
nrows 28
xllcorner 430000
yllcorner 5210000
cellsize 50
NODATA_value -9999
301 302 303 305 306 307 308 308 309 309 309 309 309 308 308 307 306 304 303 302 300 299 298 297 296 296 298 304 314 331 355 386 418 446 463 465 451 426 396 366 342 325 314 309 307 306 307 307
300 301 302 302 303 304 304 304 305 305 305 305 305 304 304 303 303 302 302 301 300 299 299 299 299 301 305 314 329 352 382 418 453 479 490 484 462 429 394 362 337 321 311 306 304 304 304 304
300 300 300 300 300 300 300 300 300 300 300 300 300 300 300 300 300 300 300 300 300 300 300 301 302 306 313 326 347 377 414 454 490 512 515 499 468 428 389 357 333 317 308 304 302 301 300 300
300 299 298 298 297 297 296 296 296 296 296 296 296 296 296 297 297 298 299 299 300 301 302 303 307 313 324 342 370 407 450 493 527 542 536 509 469 424 383 351 328 314 306 301 299 298 297 297
299 298 297 296 294 293 293 292 292 291 291 291 292 292 293 294 295 296 297 298 300 301 303 306 312 321 337 362 397 442 490 534 562 569 551 514 466 417 376 344 323 311 303 299 297 295 294 293
299 297 295 293 292 290 289 288 288 287 287 287 288 288 289 291 292 294 296 298 300 302 305 310 318 331 353 385 429 480 532 573 594 589 559 512 458 408 367 338 319 308 301 297 295 293 291 290
299 296 294 292 289 288 286 285 284 283 283 284 284 285 286 288 290 292 294 297 300 303 307 314 325 344 372 413 465 522 574 610 620 602 560 505 447 397 359 332 316 306 300 296 293 291 288 287
298 296 293 290 288 285 283 282 281 280 280 280 281 282 284 286 288 291 293 297 300 304 310 319 335 359 396 445 504 564 613 640 638 606 554 492 434 386 351 327 313 304 299 295 291 289 286 284
298 295 292 289 286 284 281 280 279 278 278 278 279 280 282 284 287 290 293 296 300 306 313 326 346 378 423 481 545 605 648 663 646 602 541 476 419 374 343 323 311 303 298 294 290 287 285 282
298 295 291 288 285 282 280 279 277 277 276 277 277 279 281 283 286 289 292 296 301 308 318 334 361 400 454 519 586 643 676 677 645 589 522 457 403 363 336 319 309 302 297 293 289 286 283 281
298 294 291 288 285 282 280 279 278 277 276 276 277 278 280 282 285 288 292 296 302 310 324 345 378 426 488 558 624 674 694 680 634 570 500 437 387 352 330 316 307 301 297 293 289 286 283 280
298 294 291 288 285 284 282 281 281 280 279 278 278 279 280 283 285 289 292 297 304 314 331 358 398 454 523 595 658 697 702 672 615 545 475 416 373 343 325 313 306 301 296 293 289 286 283 280
298 295 292 289 288 287 288 289 289 288 286 284 282 282 282 284 286 289 293 298 306 319 340 373 422 485 558 629 684 709 698 654 588 516 449 397 359 335 320 311 305 300 296 293 289 286 283 281
298 296 293 292 293 296 300 304 306 306 302 296 291 287 285 286 287 290 294 300 310 326 352 392 448 517 591 658 701 710 683 627 557 485 424 378 347 328 316 309 304 300 297 293 290 287 285 282
299 297 296 297 301 309 320 330 336 336 328 317 305 296 291 289 289 292 296 303 315 334 366 413 475 548 620 678 707 699 658 594 522 454 400 362 337 322 313 308 304 300 297 294 291 289 286 284
299 298 299 304 314 330 350 369 381 380 367 347 326 309 298 293 292 294 299 307 321 345 382 435 503 576 643 688 701 678 626 557 486 425 378 347 328 317 310 306 303 300 297 295 292 290 288 287
300 300 303 312 328 354 386 416 434 433 414 384 351 325 308 299 296 297 302 311 329 357 400 459 529 599 657 688 685 648 587 517 451 397 359 335 320 312 308 305 302 300 298 296 294 292 291 290
301 302 307 320 343 378 420 460 485 484 459 419 376 340 317 304 300 301 306 317 338 371 420 482 551 616 662 677 658 610 545 478 418 373 343 324 314 308 305 303 301 300 299 297 296 295 294 293
301 304 310 325 353 393 443 489 518 518 489 442 392 352 324 309 304 304 311 325 349 387 440 503 569 625 656 656 624 568 503 440 389 352 329 315 308 305 303 302 301 300 299 299 298 297 297 296
302 305 312 328 356 397 447 493 522 522 493 447 397 356 328 313 307 309 317 333 361 403 459 521 581 624 641 626 584 524 462 406 363 334 317 308 303 301 300 300 300 300 300 300 300 300 300 300
302 305 312 327 351 388 431 473 498 498 473 432 389 353 328 315 311 313 323 343 375 420 475 534 585 615 617 590 541 481 424 376 342 320 307 301 299 298 298 299 299 300 301 301 302 303 303 304
302 305 311 323 342 371 404 436 455 456 437 406 372 345 327 317 314 319 331 353 388 435 489 542 581 598 586 550 497 441 390 350 324 308 300 296 295 295 296 297 299 300 301 303 304 305 306 307
302 305 310 319 332 352 375 396 409 410 397 377 355 336 324 318 318 324 339 364 401 448 498 542 570 573 550 508 456 404 361 330 310 298 293 292 292 293 294 296 298 300 302 304 306 308 309 310
302 305 309 315 325 337 351 364 372 372 365 353 340 330 322 320 322 330 348 375 413 458 502 536 551 543 512 467 418 373 337 313 299 291 288 288 289 291 293 295 298 300 303 305 307 310 312 313
302 305 309 314 320 327 335 342 347 348 344 338 331 326 322 322 326 337 356 385 423 464 501 524 528 509 474 429 384 346 318 300 290 286 284 285 287 289 291 294 297 300 303 306 309 311 314 316
302 305 309 313 317 322 327 331 334 334 333 330 327 324 323 325 331 343 364 394 429 465 494 506 500 475 437 395 356 326 304 291 284 282 282 283 285 287 290 293 297 300 303 307 310 313 315 318
302 306 309 313 316 320 323 326 328 328 328 327 326 324 325 328 335 349 371 400 433 462 481 485 470 441 404 367 334 310 294 285 280 279 280 281 284 286 290 293 296 300 304 307 311 314 317 319
302 306 309 313 316 319 322 324 325 326 326 326 325 325 326 331 340 355 377 404 432 455 465 461 441 410 376 343 317 298 287 281 278 278 279 281 283 286 289 293 296 300 304 308 311 314 317 320
