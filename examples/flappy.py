"""A jam game with no functions, whose second round starts with the first round's pipes."""
import pygame

pygame.init()
clock = pygame.time.Clock()
pipes = []
speed = 3
score = 0
best = 0  # persist

running = True
while running:
    for event in pygame.event.get():
        if event.type == pygame.QUIT:
            running = False
        elif event.type == pygame.KEYDOWN and event.key == pygame.K_r:
            score = 0
    for pipe in pipes:
        pipe["x"] -= speed
    score += 1
    if score % 100 == 0:
        pipes.append({"x": 400})
        speed += 1
    best = max(best, score)
    clock.tick(60)
pygame.quit()
